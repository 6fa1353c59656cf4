[
  {"date": "2027-01-01", "type": "trial", "plan": "pro"},
  {"date": "2027-01-15", "type": "renew", "id": "invoice-1"},
  {"date": "2027-01-20", "type": "change_plan", "plan": "basic"},
  {"date": "2027-01-25", "type": "pause", "until": "2027-02-04"},
  {"date": "2027-02-10", "type": "cancel"},
  {"date": "2027-02-12", "type": "gift", "plan": "basic", "months": 1},
  {"date": "2027-02-25", "type": "renew", "id": "invoice-2"}
]
