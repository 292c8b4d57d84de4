{
  "incident": "Kyle spill",
  "crews": [
    {"name": "Alpha", "jetty": "North Quay", "departs": "2027-03-01T14:30:00+01:00",
     "barrier_handlers": 2, "language": "Gaelic"},
    {"name": "Bravo", "jetty": "Ferry Slip", "departs": "2027-03-01T14:45:00+01:00",
     "barrier_handlers": 1, "language": "Gaelic", "pilot": "+447700900006"}
  ],
  "roster": [
    {"name": "Ann", "phone": "+447700900001", "skills": ["pilot"], "languages": ["Gaelic"],
     "travel_minutes": {"North Quay": 5, "Ferry Slip": 15}},
    {"name": "Bo", "phone": "+447700900002", "skills": ["barrier"],
     "travel_minutes": {"North Quay": 10}},
    {"name": "Cy", "phone": "+447700900003", "skills": ["barrier"],
     "travel_minutes": {"North Quay": 10, "Ferry Slip": 30}},
    {"name": "Di", "phone": "+447700900004", "languages": ["Gaelic"],
     "travel_minutes": {"North Quay": 15}},
    {"name": "Eve", "phone": "+447700900005", "skills": ["pilot"],
     "travel_minutes": {"North Quay": 20}},
    {"name": "Fay", "phone": "+447700900006", "skills": ["pilot", "barrier"],
     "travel_minutes": {"Ferry Slip": 10}},
    {"name": "Gus", "phone": "+447700900007", "skills": ["barrier"],
     "travel_minutes": {"Ferry Slip": 5}},
    {"name": "Hal", "phone": "+447700900008", "skills": ["barrier"],
     "travel_minutes": {"Ferry Slip": 20}},
    {"name": "Ida", "phone": "+447700900009", "languages": ["Gaelic"],
     "travel_minutes": {"Ferry Slip": 10}}
  ]
}
