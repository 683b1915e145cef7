import ./ridge { Distance }

pub type MemberId = distinct Int

// The limits are for a whole day from road to road, in meters. Trips aren't planned for someone
// who's resting, but they keep all that they've walked.
pub data Member {
  name: Text,
  longest_day: Distance,
  hardest_climb: Distance,
  is_resting: Bool = false,
}
