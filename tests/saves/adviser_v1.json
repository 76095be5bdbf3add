{"policy":{"capacity":100,"max_promised":1000,"max_risk":0.01,"min_history":30},"books":{"open":[[3,{"class":"guest","size":2,"made_at":"1970-01-01T00:00:00.000Z"}],[2,{"class":"guest","size":2,"made_at":"1970-01-01T00:00:00.000Z"}]],"claims":[[1,2]],"promised":6,"claimed":2,"issued":4},"histories":{"guest":{"all":[{"settled":1002,"claimed":651},{"settled":1002,"claimed":651},{"settled":1002,"claimed":651},{"settled":1002,"claimed":651},{"settled":1002,"claimed":651},{"settled":1002,"claimed":651},{"settled":1002,"claimed":651},{"settled":1002,"claimed":651},{"settled":1002,"claimed":651},{"settled":1002,"claimed":651},{"settled":1002,"claimed":651},{"settled":1002,"claimed":651},{"settled":1002,"claimed":651},{"settled":1002,"claimed":651},{"settled":1002,"claimed":651},{"settled":1002,"claimed":651},{"settled":1002,"claimed":651},{"settled":1002,"claimed":651},{"settled":1002,"claimed":651},{"settled":1002,"claimed":651},{"settled":1002,"claimed":651},{"settled":1002,"claimed":651},{"settled":1002,"claimed":651},{"settled":1002,"claimed":651},{"settled":1002,"claimed":651},{"settled":1002,"claimed":651},{"settled":1002,"claimed":651},{"settled":1002,"claimed":651},{"settled":1002,"claimed":651},{"settled":1002,"claimed":651},{"settled":1002,"claimed":651},{"settled":1002,"claimed":651},{"settled":1002,"claimed":651},{"settled":1002,"claimed":651},{"settled":1002,"claimed":651},{"settled":1002,"claimed":651},{"settled":1002,"claimed":651},{"settled":1002,"claimed":651},{"settled":1002,"claimed":651},{"settled":1002,"claimed":651},{"settled":1002,"claimed":651},{"settled":1002,"claimed":651},{"settled":1002,"claimed":651},{"settled":1002,"claimed":651},{"settled":1002,"claimed":651},{"settled":1002,"claimed":651},{"settled":1002,"claimed":651},{"settled":1002,"claimed":651},{"settled":1002,"claimed":651},{"settled":1002,"claimed":651},{"settled":1002,"claimed":651},{"settled":1002,"claimed":651},{"settled":1002,"claimed":651},{"settled":1002,"claimed":651},{"settled":1002,"claimed":651},{"settled":1002,"claimed":651},{"settled":1002,"claimed":651},{"settled":1002,"claimed":651},{"settled":1002,"claimed":651},{"settled":1002,"claimed":651},{"settled":1002,"claimed":651},{"settled":1002,"claimed":651},{"settled":1002,"claimed":651},{"settled":1002,"claimed":651},{"settled":1002,"claimed":651},{"settled":1002,"claimed":651},{"settled":1002,"claimed":651},{"settled":1002,"claimed":651},{"settled":1002,"claimed":651},{"settled":1002,"claimed":651},{"settled":1002,"claimed":651},{"settled":1002,"claimed":651},{"settled":1002,"claimed":651},{"settled":1002,"claimed":651},{"settled":1002,"claimed":651},{"settled":1002,"claimed":651},{"settled":1002,"claimed":651},{"settled":1002,"claimed":651},{"settled":1002,"claimed":651},{"settled":1002,"claimed":651},{"settled":1002,"claimed":651},{"settled":1002,"claimed":651},{"settled":1002,"claimed":651},{"settled":1002,"claimed":651},{"settled":1002,"claimed":651},{"settled":1002,"claimed":651},{"settled":1002,"claimed":651},{"settled":1002,"claimed":651},{"settled":1002,"claimed":651},{"settled":1002,"claimed":651},{"settled":1002,"claimed":651},{"settled":1002,"claimed":651},{"settled":1002,"claimed":651},{"settled":1002,"claimed":651},{"settled":1002,"claimed":651},{"settled":1002,"claimed":651},{"settled":1002,"claimed":651},{"settled":1002,"claimed":651},{"settled":1002,"claimed":651},{"settled":1002,"claimed":651},{"settled":1002,"claimed":651},{"settled":1002,"claimed":651},{"settled":1002,"claimed":651},{"settled":1002,"claimed":651},{"settled":1002,"claimed":651},{"settled":1002,"claimed":651},{"settled":1002,"claimed":651},{"settled":1002,"claimed":651},{"settled":1002,"claimed":651},{"settled":1002,"claimed":651},{"settled":1002,"claimed":651},{"settled":1002,"claimed":651},{"settled":1002,"claimed":651},{"settled":1002,"claimed":651},{"settled":1002,"claimed":651},{"settled":1002,"claimed":651},{"settled":1002,"claimed":651},{"settled":1002,"claimed":651},{"settled":1002,"claimed":651},{"settled":1002,"claimed":651},{"settled":1002,"claimed":651},{"settled":1002,"claimed":651},{"settled":1002,"claimed":651},{"settled":1002,"claimed":651},{"settled":1002,"claimed":651},{"settled":1002,"claimed":651},{"settled":1002,"claimed":651},{"settled":1002,"claimed":651},{"settled":1002,"claimed":651},{"settled":1002,"claimed":651},{"settled":1002,"claimed":651},{"settled":1002,"claimed":651},{"settled":1002,"claimed":651},{"settled":1002,"claimed":651},{"settled":1002,"claimed":651},{"settled":1002,"claimed":651},{"settled":1002,"claimed":651},{"settled":1002,"claimed":651},{"settled":1002,"claimed":651},{"settled":1002,"claimed":651},{"settled":1002,"claimed":651},{"settled":1002,"claimed":651},{"settled":1002,"claimed":651},{"settled":1002,"claimed":651},{"settled":1002,"claimed":651},{"settled":1002,"claimed":651},{"settled":1002,"claimed":651},{"settled":1002,"claimed":651},{"settled":1002,"claimed":651},{"settled":1002,"claimed":651},{"settled":1002,"claimed":651},{"settled":1002,"claimed":651},{"settled":1002,"claimed":651},{"settled":1002,"claimed":651},{"settled":1002,"claimed":651},{"settled":1002,"claimed":651},{"settled":1002,"claimed":651},{"settled":1002,"claimed":651},{"settled":1002,"claimed":651},{"settled":1002,"claimed":651},{"settled":1002,"claimed":651},{"settled":1002,"claimed":651},{"settled":1002,"claimed":651},{"settled":1002,"claimed":651},{"settled":1002,"claimed":651},{"settled":1002,"claimed":651},{"settled":1002,"claimed":651},{"settled":1002,"claimed":651},{"settled":1002,"claimed":651},{"settled":1002,"claimed":651},{"settled":1002,"claimed":651},{"settled":1002,"claimed":651},{"settled":1002,"claimed":651},{"settled":1002,"claimed":651},{"settled":1002,"claimed":651},{"settled":1002,"claimed":651},{"settled":1002,"claimed":651},{"settled":1002,"claimed":651},{"settled":1002,"claimed":651},{"settled":1002,"claimed":651},{"settled":1002,"claimed":651},{"settled":1002,"claimed":651},{"settled":1002,"claimed":651},{"settled":1002,"claimed":651},{"settled":1002,"claimed":651},{"settled":1002,"claimed":651},{"settled":1002,"claimed":651},{"settled":1002,"claimed":651},{"settled":1002,"claimed":651},{"settled":1002,"claimed":651},{"settled":1002,"claimed":651},{"settled":1002,"claimed":651},{"settled":1002,"claimed":651},{"settled":1002,"claimed":651},{"settled":1002,"claimed":651},{"settled":1002,"claimed":651},{"settled":1002,"claimed":651},{"settled":1002,"claimed":651},{"settled":1002,"claimed":651},{"settled":1002,"claimed":651},{"settled":1002,"claimed":651},{"settled":1002,"claimed":651},{"settled":1002,"claimed":651},{"settled":1002,"claimed":651},{"settled":1002,"claimed":651},{"settled":1002,"claimed":651},{"settled":1002,"claimed":651},{"settled":1002,"claimed":651},{"settled":1002,"claimed":651},{"settled":1002,"claimed":651},{"settled":1002,"claimed":651},{"settled":1002,"claimed":651},{"settled":1002,"claimed":651},{"settled":1002,"claimed":651},{"settled":1002,"claimed":651},{"settled":1002,"claimed":651},{"settled":1002,"claimed":651},{"settled":1002,"claimed":651},{"settled":1002,"claimed":651},{"settled":1002,"claimed":651},{"settled":1002,"claimed":651},{"settled":1002,"claimed":651},{"settled":1002,"claimed":651},{"settled":1002,"claimed":651},{"settled":1002,"claimed":651},{"settled":1002,"claimed":651},{"settled":1002,"claimed":651},{"settled":1002,"claimed":651},{"settled":1002,"claimed":651},{"settled":1002,"claimed":651},{"settled":1002,"claimed":651},{"settled":1002,"claimed":651},{"settled":1002,"claimed":651},{"settled":1002,"claimed":651},{"settled":50,"claimed":0},{"settled":50,"claimed":0},{"settled":50,"claimed":0}],"finished":[{"settled":1000,"claimed":650},{"settled":1000,"claimed":650},{"settled":1000,"claimed":650},{"settled":1000,"claimed":650},{"settled":1000,"claimed":650},{"settled":1000,"claimed":650},{"settled":1000,"claimed":650},{"settled":1000,"claimed":650},{"settled":1000,"claimed":650},{"settled":1000,"claimed":650},{"settled":1000,"claimed":650},{"settled":1000,"claimed":650},{"settled":1000,"claimed":650},{"settled":1000,"claimed":650},{"settled":1000,"claimed":650},{"settled":1000,"claimed":650},{"settled":1000,"claimed":650},{"settled":1000,"claimed":650},{"settled":1000,"claimed":650},{"settled":1000,"claimed":650},{"settled":1000,"claimed":650},{"settled":1000,"claimed":650},{"settled":1000,"claimed":650},{"settled":1000,"claimed":650},{"settled":1000,"claimed":650},{"settled":1000,"claimed":650},{"settled":1000,"claimed":650},{"settled":1000,"claimed":650},{"settled":1000,"claimed":650},{"settled":1000,"claimed":650},{"settled":1000,"claimed":650},{"settled":1000,"claimed":650},{"settled":1000,"claimed":650},{"settled":1000,"claimed":650},{"settled":1000,"claimed":650},{"settled":1000,"claimed":650},{"settled":1000,"claimed":650},{"settled":1000,"claimed":650},{"settled":1000,"claimed":650},{"settled":1000,"claimed":650},{"settled":1000,"claimed":650},{"settled":1000,"claimed":650},{"settled":1000,"claimed":650},{"settled":1000,"claimed":650},{"settled":1000,"claimed":650},{"settled":1000,"claimed":650},{"settled":1000,"claimed":650},{"settled":1000,"claimed":650},{"settled":1000,"claimed":650},{"settled":1000,"claimed":650},{"settled":1000,"claimed":650},{"settled":1000,"claimed":650},{"settled":1000,"claimed":650},{"settled":1000,"claimed":650},{"settled":1000,"claimed":650},{"settled":1000,"claimed":650},{"settled":1000,"claimed":650},{"settled":1000,"claimed":650},{"settled":1000,"claimed":650},{"settled":1000,"claimed":650},{"settled":1000,"claimed":650},{"settled":1000,"claimed":650},{"settled":1000,"claimed":650},{"settled":1000,"claimed":650},{"settled":1000,"claimed":650},{"settled":1000,"claimed":650},{"settled":1000,"claimed":650},{"settled":1000,"claimed":650},{"settled":1000,"claimed":650},{"settled":1000,"claimed":650},{"settled":1000,"claimed":650},{"settled":1000,"claimed":650},{"settled":1000,"claimed":650},{"settled":1000,"claimed":650},{"settled":1000,"claimed":650},{"settled":1000,"claimed":650},{"settled":1000,"claimed":650},{"settled":1000,"claimed":650},{"settled":1000,"claimed":650},{"settled":1000,"claimed":650},{"settled":1000,"claimed":650},{"settled":1000,"claimed":650},{"settled":1000,"claimed":650},{"settled":1000,"claimed":650},{"settled":1000,"claimed":650},{"settled":1000,"claimed":650},{"settled":1000,"claimed":650},{"settled":1000,"claimed":650},{"settled":1000,"claimed":650},{"settled":1000,"claimed":650},{"settled":1000,"claimed":650},{"settled":1000,"claimed":650},{"settled":1000,"claimed":650},{"settled":1000,"claimed":650},{"settled":1000,"claimed":650},{"settled":1000,"claimed":650},{"settled":1000,"claimed":650},{"settled":1000,"claimed":650},{"settled":1000,"claimed":650},{"settled":1000,"claimed":650},{"settled":1000,"claimed":650},{"settled":1000,"claimed":650},{"settled":1000,"claimed":650},{"settled":1000,"claimed":650},{"settled":1000,"claimed":650},{"settled":1000,"claimed":650},{"settled":1000,"claimed":650},{"settled":1000,"claimed":650},{"settled":1000,"claimed":650},{"settled":1000,"claimed":650},{"settled":1000,"claimed":650},{"settled":1000,"claimed":650},{"settled":1000,"claimed":650},{"settled":1000,"claimed":650},{"settled":1000,"claimed":650},{"settled":1000,"claimed":650},{"settled":1000,"claimed":650},{"settled":1000,"claimed":650},{"settled":1000,"claimed":650},{"settled":1000,"claimed":650},{"settled":1000,"claimed":650},{"settled":1000,"claimed":650},{"settled":1000,"claimed":650},{"settled":1000,"claimed":650},{"settled":1000,"claimed":650},{"settled":1000,"claimed":650},{"settled":1000,"claimed":650},{"settled":1000,"claimed":650},{"settled":1000,"claimed":650},{"settled":1000,"claimed":650},{"settled":1000,"claimed":650},{"settled":1000,"claimed":650},{"settled":1000,"claimed":650},{"settled":1000,"claimed":650},{"settled":1000,"claimed":650},{"settled":1000,"claimed":650},{"settled":1000,"claimed":650},{"settled":1000,"claimed":650},{"settled":1000,"claimed":650},{"settled":1000,"claimed":650},{"settled":1000,"claimed":650},{"settled":1000,"claimed":650},{"settled":1000,"claimed":650},{"settled":1000,"claimed":650},{"settled":1000,"claimed":650},{"settled":1000,"claimed":650},{"settled":1000,"claimed":650},{"settled":1000,"claimed":650},{"settled":1000,"claimed":650},{"settled":1000,"claimed":650},{"settled":1000,"claimed":650},{"settled":1000,"claimed":650},{"settled":1000,"claimed":650},{"settled":1000,"claimed":650},{"settled":1000,"claimed":650},{"settled":1000,"claimed":650},{"settled":1000,"claimed":650},{"settled":1000,"claimed":650},{"settled":1000,"claimed":650},{"settled":1000,"claimed":650},{"settled":1000,"claimed":650},{"settled":1000,"claimed":650},{"settled":1000,"claimed":650},{"settled":1000,"claimed":650},{"settled":1000,"claimed":650},{"settled":1000,"claimed":650},{"settled":1000,"claimed":650},{"settled":1000,"claimed":650},{"settled":1000,"claimed":650},{"settled":1000,"claimed":650},{"settled":1000,"claimed":650},{"settled":1000,"claimed":650},{"settled":1000,"claimed":650},{"settled":1000,"claimed":650},{"settled":1000,"claimed":650},{"settled":1000,"claimed":650},{"settled":1000,"claimed":650},{"settled":1000,"claimed":650},{"settled":1000,"claimed":650},{"settled":1000,"claimed":650},{"settled":1000,"claimed":650},{"settled":1000,"claimed":650},{"settled":1000,"claimed":650},{"settled":1000,"claimed":650},{"settled":1000,"claimed":650},{"settled":1000,"claimed":650},{"settled":1000,"claimed":650},{"settled":1000,"claimed":650},{"settled":1000,"claimed":650},{"settled":1000,"claimed":650},{"settled":1000,"claimed":650},{"settled":1000,"claimed":650},{"settled":1000,"claimed":650},{"settled":1000,"claimed":650},{"settled":1000,"claimed":650},{"settled":1000,"claimed":650},{"settled":1000,"claimed":650},{"settled":1000,"claimed":650},{"settled":1000,"claimed":650},{"settled":1000,"claimed":650},{"settled":1000,"claimed":650},{"settled":1000,"claimed":650},{"settled":1000,"claimed":650},{"settled":1000,"claimed":650},{"settled":1000,"claimed":650},{"settled":1000,"claimed":650},{"settled":1000,"claimed":650},{"settled":1000,"claimed":650},{"settled":1000,"claimed":650},{"settled":1000,"claimed":650},{"settled":1000,"claimed":650},{"settled":1000,"claimed":650},{"settled":1000,"claimed":650},{"settled":1000,"claimed":650},{"settled":1000,"claimed":650},{"settled":1000,"claimed":650},{"settled":1000,"claimed":650},{"settled":1000,"claimed":650},{"settled":1000,"claimed":650},{"settled":1000,"claimed":650},{"settled":1000,"claimed":650},{"settled":1000,"claimed":650},{"settled":1000,"claimed":650},{"settled":1000,"claimed":650},{"settled":1000,"claimed":650},{"settled":1000,"claimed":650},{"settled":1000,"claimed":650},{"settled":1000,"claimed":650},{"settled":1000,"claimed":650},{"settled":1000,"claimed":650},{"settled":1000,"claimed":650},{"settled":1000,"claimed":650},{"settled":1000,"claimed":650},{"settled":1000,"claimed":650},{"settled":50,"claimed":0},{"settled":50,"claimed":0},{"settled":50,"claimed":0}],"open":2}},"wariness":{"level":0,"is_overflowing":false,"calm_units":0}}
