{"contours": [
  {"level_cm": 50, "label": "basin", "vertices": [[0, 0], [300, 0], [300, 200], [0, 200]]},
  {"level_cm": 100, "label": "core", "vertices": [[50, 50], [150, 50], [150, 150], [50, 150]]}
]}
