// The club that a first visit shows. The places are on the southern end of the Baekdu-daegan, but
// the figures are rough and the people are made up.
import time
import ./rules/book { Book }
import ./rules/member { Member, MemberId }
import ./rules/outing { Attendance, Outing }
import ./rules/ridge { Trail, TrailId, Waypoint, WaypointId }
import ./words

const waypoints = [
  Waypoint { name: "Cheonwangbong", position: 0, height: 1915 },
  Waypoint { name: "Jangteomok", position: 1700, height: 1653 },
  Waypoint { name: "Yeonhabong", position: 2500, height: 1721 },
  Waypoint { name: "Seseok", position: 5100, height: 1560 },
  Waypoint { name: "Yeongsinbong", position: 5700, height: 1652 },
  Waypoint { name: "Byeoksoryeong", position: 11400, height: 1340 },
  Waypoint { name: "Myeongseonbong", position: 15600, height: 1586 },
  Waypoint { name: "Hwagaejae", position: 19200, height: 1316 },
  Waypoint { name: "Samdobong", position: 20000, height: 1499 },
  Waypoint { name: "Imgeollyeong", position: 22300, height: 1320 },
  Waypoint { name: "Nogodan", position: 25500, height: 1507 },
  Waypoint { name: "Seongsamjae", position: 28100, height: 1090 },
  Waypoint { name: "Manbokdae", position: 33400, height: 1438 },
  Waypoint { name: "Jeongnyeongchi", position: 35400, height: 1172 },
  Waypoint { name: "Goribong", position: 36200, height: 1305 },
  Waypoint { name: "Gogi-ri", position: 39400, height: 580 },
  Waypoint { name: "Sujeongbong", position: 43400, height: 805 },
  Waypoint { name: "Yeowonjae", position: 48000, height: 477 },
  Waypoint { name: "Gonamsan", position: 53400, height: 846 },
  Waypoint { name: "Maeyo", position: 58000, height: 480 },
  Waypoint { name: "Sirubong", position: 64600, height: 777 },
  Waypoint { name: "Bokseongijae", position: 68500, height: 550 },
  Waypoint { name: "Bonghwasan", position: 72500, height: 920 },
  Waypoint { name: "Gwangdaechi", position: 77200, height: 820 },
  Waypoint { name: "Jungjae", position: 80400, height: 650 },
  Waypoint { name: "Baegunsan", position: 85000, height: 1279 },
  Waypoint { name: "Yeongchwisan", position: 88500, height: 1076 },
  Waypoint { name: "Minnyeong", position: 94600, height: 830 },
  Waypoint { name: "Gitdaebong", position: 96000, height: 1015 },
  Waypoint { name: "Yuksimnyeong", position: 99000, height: 734 },
  Waypoint { name: "Halmibong", position: 101200, height: 1026 },
  Waypoint { name: "Seobong", position: 106300, height: 1492 },
  Waypoint { name: "Namdeogyusan", position: 107500, height: 1507 },
  Waypoint { name: "Satgatjae", position: 111800, height: 1280 },
  Waypoint { name: "Muryongsan", position: 113900, height: 1492 },
  Waypoint { name: "Dongyeomnyeong", position: 118000, height: 1260 },
  Waypoint { name: "Baegambong", position: 120200, height: 1503 },
  Waypoint { name: "Hoenggyeongjae", position: 123400, height: 1340 },
  Waypoint { name: "Daebong", position: 127500, height: 1263 },
  Waypoint { name: "Ppaejae", position: 131200, height: 930 },
]

// Each has its name, its junction, its length and its climb.
const trails = [
  ("Jungsan-ri", "Cheonwangbong", 5400, 1300),
  ("Baengmu-dong", "Jangteomok", 5800, 1110),
  ("Georim", "Seseok", 6000, 940),
  ("Eumjeong", "Byeoksoryeong", 4100, 690),
  ("Baemsagol", "Hwagaejae", 6800, 750),
  ("Seongsamjae car park", "Seongsamjae", 0, 0),
  ("Jeongnyeongchi road", "Jeongnyeongchi", 0, 0),
  ("Gogi-ri road", "Gogi-ri", 0, 0),
  ("Yeowonjae road", "Yeowonjae", 0, 0),
  ("Maeyo village", "Maeyo", 0, 0),
  ("Bokseongijae road", "Bokseongijae", 0, 0),
  ("Daean-ri", "Gwangdaechi", 2300, 300),
  ("Junggi", "Jungjae", 1600, 160),
  ("Muryeonggogae", "Yeongchwisan", 500, 150),
  ("Yuksimnyeong road", "Yuksimnyeong", 0, 0),
  ("Yeonggaksa", "Namdeogyusan", 3400, 830),
  ("Hwangjeom", "Satgatjae", 4200, 680),
  ("Anseong", "Dongyeomnyeong", 4200, 660),
  ("Songgyesa", "Hoenggyeongjae", 3000, 650),
  ("Ppaejae road", "Ppaejae", 0, 0),
]

const members = [
  Member { name: "Kim Yeong-su", longest_day: 22_000, hardest_climb: 1600 },
  Member { name: "Lee Sun-ja", longest_day: 20_000, hardest_climb: 1400 },
  Member { name: "Park Jeong-ho", longest_day: 22_000, hardest_climb: 1500 },
  Member { name: "Choi Mi-suk", longest_day: 16_000, hardest_climb: 1000 },
  Member { name: "Jung Byeong-cheol", longest_day: 20_000, hardest_climb: 1400 },
  Member { name: "Kang Ok-hui", longest_day: 15_000, hardest_climb: 900 },
  Member { name: "Cho Sang-gil", longest_day: 19_000, hardest_climb: 1300 },
  Member { name: "Yoon Gyeong-ae", longest_day: 18_000, hardest_climb: 1200 },
  Member { name: "Han Dong-sik", longest_day: 14_000, hardest_climb: 800 },
  Member { name: "Oh Myeong-ja", longest_day: 17_000, hardest_climb: 1100 },
]

// Everyone walked the whole way, apart from those who are named. A member who joined late or went
// down early is paired with the waypoint where they did.
data SampleOuting {
  date: Text,
  from: Text,
  to: Text,
  absent: List<Text> = [],
  late: List<(Text, Text)> = [],
  early: List<(Text, Text)> = [],
  note: Text = "",
}

const outings = [
  SampleOuting {
    date: "2024-04-13",
    from: "Cheonwangbong",
    to: "Seseok",
    absent: ["Han", "Oh"],
    early: [("Kang", "Jangteomok")],
    note: "The first day. Snow still lay under the summit.",
  },
  SampleOuting {
    date: "2024-05-11",
    from: "Seseok",
    to: "Byeoksoryeong",
    absent: ["Han", "Oh", "Kang"],
    note: "Royal azaleas all over Seseok.",
  },
  SampleOuting {
    date: "2024-06-08",
    from: "Byeoksoryeong",
    to: "Hwagaejae",
    absent: ["Han", "Oh", "Cho"],
  },
  SampleOuting {
    date: "2024-09-14",
    from: "Seongsamjae",
    to: "Hwagaejae",
    absent: ["Oh"],
    note: "Walked the other way, to start from the car park.",
  },
  SampleOuting {
    date: "2024-10-12",
    from: "Seongsamjae",
    to: "Gogi-ri",
    absent: ["Oh"],
    early: [("Han", "Jeongnyeongchi")],
  },
  SampleOuting {
    date: "2024-11-09",
    from: "Gogi-ri",
    to: "Yeowonjae",
    absent: ["Oh", "Yoon"],
    note: "Makgeolli under the pines at Nochi.",
  },
  SampleOuting {
    date: "2025-03-08",
    from: "Yeowonjae",
    to: "Bokseongijae",
    absent: ["Han"],
    late: [("Oh", "Maeyo")],
    early: [("Choi", "Maeyo"), ("Kang", "Maeyo")],
  },
  SampleOuting {
    date: "2025-05-10",
    from: "Bokseongijae",
    to: "Jungjae",
    early: [("Park", "Gwangdaechi"), ("Choi", "Gwangdaechi"), ("Han", "Gwangdaechi")],
    note: "Rain from noon.",
  },
  SampleOuting {
    date: "2025-06-14",
    from: "Jungjae",
    to: "Yeongchwisan",
    absent: ["Jung", "Yoon", "Choi", "Cho"],
  },
  SampleOuting { date: "2025-09-13", from: "Yeongchwisan", to: "Yuksimnyeong" },
  SampleOuting {
    date: "2025-10-11",
    from: "Yuksimnyeong",
    to: "Namdeogyusan",
    absent: ["Han", "Kang", "Lee"],
    note: "Ropes and ladders on Halmibong.",
  },
  SampleOuting {
    date: "2026-04-11",
    from: "Namdeogyusan",
    to: "Dongyeomnyeong",
    absent: ["Han"],
    late: [("Choi", "Satgatjae")],
    early: [("Kang", "Satgatjae")],
  },
  SampleOuting {
    date: "2026-06-13",
    from: "Dongyeomnyeong",
    to: "Ppaejae",
    absent: ["Han"],
    early: [("Yoon", "Hoenggyeongjae"), ("Kang", "Hoenggyeongjae")],
    note: "Yeong-su finished, and bought everyone dinner.",
  },
  SampleOuting {
    date: "2026-10-10",
    from: "Namdeogyusan",
    to: "Yuksimnyeong",
    absent: ["Han", "Kang", "Choi", "Cho", "Oh", "Yoon"],
    note: "Going back for Sun-ja's last gap.",
  },
]

pub fn sample_book() -> Book {
  var book = Book("Saturday Ridge Walkers")
  add_entries(edit book) catch refusal {
    panic("the sample breaks a rule: {words.refusal(refusal)}")
  }

  book
}

fn add_entries(edit book: Book) {
  for waypoint in waypoints { book.add_waypoint(waypoint) }
  for (name, junction, length, climb) in trails {
    trail = Trail { name, junction: waypoint_named(book, junction), length, climb }
    book.add_trail(trail)
  }

  for member in members { book.add_member(member) }
  for sample in outings {
    outing = outing_from(sample, book)
    book.add_outing(outing, outing.date)
  }
}

fn outing_from(sample: SampleOuting, book: Book) -> Outing {
  var party = Map<MemberId, Attendance>()
  for id, member in book.members {
    (family_name, _) = member.name.cut(' ')
    if sample.absent.has(family_name) { continue }
    party[id] = Attendance {
      joined_at: place_of(family_name, sample.late, book),
      left_at: place_of(family_name, sample.early, book),
    }
  }

  date = time.Date.parse(sample.date) else panic("the sample has a bad date")
  (from, to) = (waypoint_named(book, sample.from), waypoint_named(book, sample.to))
  (way_up, way_down) = (trail_at(book, from), trail_at(book, to))
  Outing { date, from, to, way_up, way_down, party, note: sample.note }
}

fn place_of(name: Str, pairs: [(Text, Text)], book: Book) -> WaypointId? {
  (_, place) = try pairs.first_where(pair => pair.0 == name)
  waypoint_named(book, place)
}

fn waypoint_named(book: Book, name: Str) -> WaypointId {
  named = book.ridge.waypoints.filter((_, waypoint) => waypoint.name == name)
  named.keys().first() else panic("the sample has no waypoint called {name}")
}

fn trail_at(book: Book, junction: WaypointId) -> TrailId? { book.ridge.trails_at(junction).first() }

test "the sample keeps the book's rules" { expect sample_book().outings.size == outings.size }
