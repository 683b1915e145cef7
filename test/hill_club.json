{
  "title": "Hill Club",
  "ridge": {
    "waypoints": [
      [1, {"name": "Gate", "position": 0, "height": 500}],
      [2, {"name": "Pine", "position": 4000, "height": 900}],
      [3, {"name": "Summit", "position": 7000, "height": 1400}],
      [4, {"name": "Saddle", "position": 12000, "height": 800}],
      [5, {"name": "Temple", "position": 15000, "height": 400}]
    ],
    "trails": [
      [6, {"name": "Gate road", "junction": 1, "length": 1000, "climb": 100}],
      [7, {"name": "Pine path", "junction": 2, "length": 1000, "climb": 100}],
      [8, {"name": "Saddle path", "junction": 4, "length": 1000, "climb": 100}],
      [9, {"name": "Temple steps", "junction": 5, "length": 1000, "climb": 100}]
    ],
    "next_id": 10
  },
  "members": [
    [1, {"name": "Ann", "longest_day": 12000, "hardest_climb": 1000}],
    [2, {"name": "Bo", "longest_day": 12000, "hardest_climb": 1000}],
    [3, {"name": "Cy", "longest_day": 12000, "hardest_climb": 1000}]
  ],
  "outings": [
    [4, {"date": "2026-05-02", "from": 1, "to": 4, "party": [[1, {}], [2, {"left_at": 2}]]}]
  ],
  "days": [
    {"date": "2027-03-13", "way_up": 8, "way_down": 9},
    {"date": "2027-04-10", "way_up": 7, "way_down": 8},
    {"date": "2027-05-08", "way_up": 7, "way_down": 6}
  ],
  "next_id": 5
}
