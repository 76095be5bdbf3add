{"policy":{"capacity":100,"max_promised":1000,"max_risk":0.01,"min_history":30},"books":{"open":[[110,{"class":"guest","size":1,"made_at":"1970-01-01T00:00:00.000Z"}],[109,{"class":"guest","size":1,"made_at":"1970-01-01T00:00:00.000Z"}]],"claims":[],"promised":2,"claimed":0,"issued":111},"histories":{"guest":{"stet_version":3,"answers":{"steps":[{"until":3600000000,"all":{"settled":1048,"claimed":500,"most_claimed":500},"finished":{"settled":1000,"claimed":500,"most_claimed":500}},{"until":86400000000,"all":{"settled":1000,"claimed":500,"most_claimed":500},"finished":{"settled":1000,"claimed":500,"most_claimed":500}}]},"open":2},"crowd":{"stet_version":3,"answers":{"steps":[{"until":0,"all":{"settled":61,"claimed":61,"most_claimed":61},"finished":{"settled":61,"claimed":61,"most_claimed":61}}]},"open":0}},"wariness":{"level":1,"is_overflowing":false,"calm_units":6000}}
