// Puts the traced tiles in their places on the map, once all of their sizes are known.
import ./frame { Frame, lines_up }
import ./grid { Grid }
import ./workers { Survey }

pub type Mosaic {
  pub readonly layout: Grid,
  pub readonly survey: Survey,
  pub readonly frame: Frame,
}

pub fn Mosaic.new(take layout: Grid, take survey: Survey) -> Mosaic {
  // A map is accepted exactly when its tiles line up, and its frame is that of its own tiles.
  claim succeeds == lines_up(layout, survey.tiles)
  claim if succeeds {
    result.frame.closes_seams(layout, survey.tiles) and result.frame.spans(layout, survey.tiles)
  }

  frame = Frame.new(layout, survey.tiles)
  Mosaic { layout, survey, frame }
}
