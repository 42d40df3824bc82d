turbine,from_deg,to_deg,from_ms,to_ms,allow
,,,10,,-5..15
B2,350,20,,,0..25
A4,260,280,12,,stop
