{
  "title": "Small Club",
  "ridge": {
    "waypoints": [
      [1, {"name": "Gate", "position": 0, "height": 500}],
      [2, {"name": "Pine", "position": 4000, "height": 900}],
      [3, {"name": "Summit", "position": 7000, "height": 1400}],
      [4, {"name": "Saddle", "position": 12000, "height": 800}]
    ],
    "trails": [
      [5, {"name": "Saddle path", "junction": 4, "length": 3000, "climb": 400, "is_closed": true}]
    ],
    "next_id": 6
  },
  "members": [
    [1, {"name": "Ann", "longest_day": 20000, "hardest_climb": 1500, "is_resting": false}],
    [2, {"name": "Bo", "longest_day": 12000, "hardest_climb": 800, "is_resting": true}]
  ],
  "outings": [
    [3, {
      "date": "2026-05-02", "from": 4, "to": 1, "way_up": 5,
      "party": [[1, {}], [2, {"joined_at": 3, "left_at": 2}]],
      "note": ""
    }]
  ],
  "next_id": 4
}
