{
  "start": "2027-01-11",
  "departments": [
    {"name": "Turning", "places": 1, "required_weeks": 3},
    {"name": "Welding", "places": 1, "required_weeks": 3},
    {"name": "Inspection", "places": 2, "required_weeks": 1, "prerequisites": ["Turning"]},
    {"name": "Robotics", "places": 1, "prerequisites": ["Turning"]}
  ],
  "apprentices": [
    {"name": "Ada", "exam": "2027-02-10", "completed": {"Turning": 3}},
    {"name": "Ben", "exam": "2027-02-10", "completed": {"Turning": 3, "Welding": 1},
     "wishes": [{"department": "Robotics", "weeks": 1}]},
    {"name": "Cem", "exam": "2027-04-14",
     "school": [{"from": "2027-02-01", "to": "2027-02-12"}],
     "wishes": [{"department": "Robotics", "weeks": 2}]}
  ]
}
