{"policy":{"capacity":100,"max_promised":1000,"max_risk":0.01,"min_history":30},"books":{"open":[[2,{"class":"guest","size":1,"made_at":"1970-01-01T00:00:00.000Z"}],[1,{"class":"guest","size":1,"made_at":"1970-01-01T00:00:00.000Z"}]],"claims":[],"promised":2,"claimed":0,"issued":3},"histories":{"guest":{"stet_version":2,"answers":{"steps":[{"until":1,"all":{"settled":1001,"claimed":350,"most_claimed":350},"finished":{"settled":1000,"claimed":350,"most_claimed":350}},{"until":2592000000000,"all":{"settled":700,"claimed":350,"most_claimed":350},"finished":{"settled":700,"claimed":350,"most_claimed":350}}]},"open":2}},"wariness":{"level":0,"is_overflowing":false,"calm_units":0}}
