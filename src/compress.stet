// Decides what goes in a file. Nothing here is trusted: `encode` checks the file that it makes.

import ./file
import ./grid { Grid }
import ./passage { Channel }
import ./patch { Patch }
import ./pyramid { Pyramid }
import ./refine { refine }
import ./relief { flags_size }
import ./route { Route, find_route }
import ./worth { Scale }

// Returns the size in bytes of a file that shows nothing.
pub fn smallest_size(survey: Grid) -> Int {
  whole = Patch.whole(survey)
  (file.frame_size(whole) + flags_size(whole, false)).ceil_div(8)
}

// The drafts are those that can get through on the survey, in rising order.
pub fn compress(survey: Grid, channel: Channel, drafts: [i16], budget: Size) -> List<u8> {
  require budget >= smallest_size(survey)

  whole = Patch.whole(survey)
  shoals = Pyramid.new(survey)

  // The deepest boat's route will do for all the others.
  way = drafts.last().map(draft => route_for(shoals, channel, draft))
  nodes = refine(shoals, scale_for(shoals, drafts), way, 8 * budget - file.frame_size(whole))
  file.write(whole, nodes)
}

fn route_for(shoals: Pyramid, channel: Channel, draft: i16) -> Route {
  find_route(shoals, channel, draft) else panic("a draft that can get through has no route")
}

fn scale_for(shoals: Pyramid, drafts: [i16]) -> Scale {
  shallowest = shoals.shoal_of(Patch.whole(shoals.survey))
  blank = if shallowest == grid.unknown { shallowest } else { min(shallowest - 1, 0) }

  // With no boats, no depth is worth more than another.
  Scale {
    blank,
    shallowest_draft: drafts.first() else blank,
    deepest_draft: drafts.last() else blank,
  }
}
