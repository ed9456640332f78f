// Reads a day's contours from disk, and tells the user what's wrong in which file.
import cli
import io
import json
import ./characters
import ./messages
import ./survey

pub data BadFile { message: Text }

pub fn read_survey(file: cli.File) -> survey.Survey {
  claim if succeeds {
    any io.read(path, _) returned source {
      path == file.path() and survey.parse(source) returns parsed and identical(parsed, result)
    }
  }

  claim if fails { io.read failed _ or survey.parse failed _ }

  survey.parse(io.read(file.path())) catch e {
    message = match e {
      io.Error(cause) => "{cause.unquoted()}"
      json.Error(cause) => "{file.text()}: {cause}"
      characters.BadCharacter(bad) => "{file.text()}: {bad.message()}"
      survey.RepeatedName(repeated) => "{file.text()}: {repeated.message()}"
    }

    fail BadFile { message }
  }
}

// Names each contour that the field team has to redraw, whether or not the digest lists it.
pub fn warn_of_crossings(file: cli.File, contours: survey.Survey) {
  for name, contour in contours {
    if contour.crosses_itself {
      messages.warn("{file.text()}: the contour {name.title()} crosses itself")
    }
  }
}
