{
  "as_of": "2027-01-07",
  "topics": ["higgs", "top", "tracker"],
  "institutes": [
    {"name": "CERN", "membership": 20},
    {"name": "DESY", "membership": 12},
    {"name": "KEK", "membership": 8}
  ],
  "talks": [
    {"name": "Moriond Higgs", "topic": "higgs", "dates": {"from": "2027-03-14", "to": "2027-03-20"}},
    {"name": "Moriond top", "topic": "top", "dates": {"from": "2027-03-21", "to": "2027-03-27"}},
    {"name": "EPS Higgs", "topic": "higgs", "dates": {"from": "2027-07-12", "to": "2027-07-16"}},
    {"name": "Vertex upgrade", "topic": "tracker", "dates": {"from": "2027-09-06", "to": "2027-09-10"}}
  ],
  "members": [
    {
      "name": "Ada Okafor", "institute": "CERN", "stage": "postdoc",
      "topics": ["higgs", "top"], "available": [{"from": "2027-03-01", "to": "2027-07-31"}],
      "nominated_for": ["Moriond Higgs"], "service_months": 9, "job_hunting": true
    },
    {
      "name": "Bruno Keller", "institute": "CERN", "stage": "senior",
      "topics": ["higgs"], "available": [{"from": "2027-01-01", "to": "2027-12-31"}],
      "service_months": 14, "past_talks": ["2026-07-30"]
    },
    {
      "name": "Chen Wei", "institute": "DESY", "stage": "student",
      "topics": ["higgs"], "available": [{"from": "2027-03-01", "to": "2027-07-31"}],
      "nominated_for": ["EPS Higgs"], "service_months": 6.5
    },
    {
      "name": "Dana Roth", "institute": "DESY", "stage": "postdoc",
      "topics": ["higgs", "tracker"], "available": [{"from": "2027-06-01", "to": "2027-08-31"}],
      "service_months": 12, "past_talks": ["2025-01-07"]
    },
    {
      "name": "Emi Sato", "institute": "KEK", "stage": "student",
      "topics": ["higgs"], "available": [{"from": "2027-03-01", "to": "2027-03-31"}],
      "service_months": 4
    }
  ],
  "policy": {"backups": 2}
}
