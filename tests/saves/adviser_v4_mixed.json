{"stet_version":2,"policy":{"capacity":100,"max_promised":1000,"max_risk":0.01,"min_history":30},"own":{"books":{"open":[],"claims":[],"promised":0,"claimed":0},"histories":{},"standing":{"as_of":0,"calm_units":0,"worn":0}},"issued":3,"wariness":{"level":1,"changes":1,"last_overflow":1,"worn":0},"pools":{"mon":{"policy":{"capacity":100,"max_promised":1000,"max_risk":0.01,"min_history":30},"number":0,"pool":{"books":{"open":[],"claims":[[0,101]],"promised":101,"claimed":101},"histories":{"crowd":{"stet_version":3,"answers":{"steps":[{"until":0,"all":{"settled":1,"claimed":1,"most_claimed":1},"finished":{"settled":1,"claimed":1,"most_claimed":1}}]},"open":0}},"standing":{"as_of":0,"calm_units":0,"worn":0}}},"tue":{"policy":{"capacity":100,"max_promised":1000,"max_risk":0.01,"min_history":30},"number":1,"pool":{"books":{"open":[[1,{"class":"crowd","size":101,"made_at":"1970-01-01T00:00:00.000Z"}]],"claims":[],"promised":101,"claimed":0},"histories":{"crowd":{"stet_version":3,"answers":{"steps":[]},"open":1}},"standing":{"as_of":0,"calm_units":0,"worn":0}}},"wed":{"policy":{"capacity":100,"max_promised":1000,"max_risk":0.01,"min_history":30},"number":2,"pool":{"books":{"open":[[2,{"class":"crowd","size":101,"made_at":"1970-01-01T00:00:00.000Z"}]],"claims":[],"promised":101,"claimed":0},"histories":{"crowd":{"stet_version":3,"answers":{"steps":[]},"open":1}},"standing":{"as_of":1,"calm_units":0,"worn":0}}}},"pools_opened":3,"homes":[[0,"mon"],[1,"tue"],[2,"wed"]]}
