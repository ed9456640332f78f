{"contours": [
  {"level_cm": 50, "label": "basin", "vertices": [[0, 0], [360, 0], [360, 200], [0, 200]],
   "note": "Soft ground continues east of the ditch."},
  {"level_cm": 100, "label": "core", "vertices": [[50, 50], [155, 50], [155, 150], [50, 150]]},
  {"level_cm": 150, "label": "pocket", "vertices": [[90, 90], [105, 90], [90, 97]]}
]}
