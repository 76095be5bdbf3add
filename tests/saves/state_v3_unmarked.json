{"adviser":{"policy":{"capacity":100,"max_promised":1000,"max_risk":0.01,"min_history":30},"books":{"open":[[0,{"class":"guest","size":1,"made_at":"1970-01-01T00:00:00.000Z"}],[1,{"class":"guest","size":1,"made_at":"1970-01-01T00:00:00.000Z"}],[2,{"class":"guest","size":1,"made_at":"1970-01-01T00:00:00.000Z"}],[3,{"class":"guest","size":1,"made_at":"1970-01-01T00:00:00.000Z"}],[4,{"class":"guest","size":1,"made_at":"1970-01-01T00:00:00.000Z"}],[5,{"class":"guest","size":1,"made_at":"1970-01-01T00:00:00.000Z"}],[6,{"class":"guest","size":1,"made_at":"1970-01-01T00:00:00.000Z"}],[7,{"class":"guest","size":1,"made_at":"1970-01-01T00:00:00.000Z"}],[8,{"class":"guest","size":1,"made_at":"1970-01-01T00:00:00.000Z"}],[9,{"class":"guest","size":1,"made_at":"1970-01-01T00:00:00.000Z"}],[10,{"class":"guest","size":1,"made_at":"1970-01-01T00:00:00.000Z"}],[11,{"class":"guest","size":1,"made_at":"1970-01-01T00:00:00.000Z"}],[12,{"class":"guest","size":1,"made_at":"1970-01-01T00:00:00.000Z"}],[13,{"class":"guest","size":1,"made_at":"1970-01-01T00:00:00.000Z"}],[14,{"class":"guest","size":1,"made_at":"1970-01-01T00:00:00.000Z"}],[15,{"class":"guest","size":1,"made_at":"1970-01-01T00:00:00.000Z"}],[16,{"class":"guest","size":1,"made_at":"1970-01-01T00:00:00.000Z"}],[17,{"class":"guest","size":1,"made_at":"1970-01-01T00:00:00.000Z"}],[18,{"class":"guest","size":1,"made_at":"1970-01-01T00:00:00.000Z"}],[19,{"class":"guest","size":1,"made_at":"1970-01-01T00:00:00.000Z"}],[20,{"class":"guest","size":1,"made_at":"1970-01-01T00:00:00.000Z"}],[21,{"class":"guest","size":1,"made_at":"1970-01-01T00:00:00.000Z"}],[22,{"class":"guest","size":1,"made_at":"1970-01-01T00:00:00.000Z"}],[23,{"class":"guest","size":1,"made_at":"1970-01-01T00:00:00.000Z"}],[24,{"class":"guest","size":1,"made_at":"1970-01-01T00:00:00.000Z"}],[25,{"class":"guest","size":1,"made_at":"1970-01-01T00:00:00.000Z"}],[26,{"class":"guest","size":1,"made_at":"1970-01-01T00:00:00.000Z"}],[27,{"class":"guest","size":1,"made_at":"1970-01-01T00:00:00.000Z"}],[28,{"class":"guest","size":1,"made_at":"1970-01-01T00:00:00.000Z"}],[29,{"class":"guest","size":1,"made_at":"1970-01-01T00:00:00.000Z"}],[30,{"class":"guest","size":1,"made_at":"1970-01-01T00:00:00.000Z"}],[31,{"class":"guest","size":1,"made_at":"1970-01-01T00:00:00.000Z"}],[32,{"class":"guest","size":1,"made_at":"1970-01-01T00:00:00.000Z"}],[33,{"class":"guest","size":1,"made_at":"1970-01-01T00:00:00.000Z"}],[34,{"class":"guest","size":1,"made_at":"1970-01-01T00:00:00.000Z"}],[35,{"class":"guest","size":1,"made_at":"1970-01-01T00:00:00.000Z"}],[36,{"class":"guest","size":1,"made_at":"1970-01-01T00:00:00.000Z"}],[37,{"class":"guest","size":1,"made_at":"1970-01-01T00:00:00.000Z"}],[38,{"class":"guest","size":1,"made_at":"1970-01-01T00:00:00.000Z"}],[39,{"class":"guest","size":1,"made_at":"1970-01-01T00:00:00.000Z"}],[40,{"class":"guest","size":1,"made_at":"1970-01-01T00:00:00.000Z"}],[41,{"class":"guest","size":1,"made_at":"1970-01-01T00:00:00.000Z"}],[42,{"class":"guest","size":1,"made_at":"1970-01-01T00:00:00.000Z"}],[43,{"class":"guest","size":1,"made_at":"1970-01-01T00:00:00.000Z"}],[44,{"class":"guest","size":1,"made_at":"1970-01-01T00:00:00.000Z"}],[45,{"class":"guest","size":1,"made_at":"1970-01-01T00:00:00.000Z"}],[46,{"class":"guest","size":1,"made_at":"1970-01-01T00:00:00.000Z"}],[47,{"class":"guest","size":1,"made_at":"1970-01-01T00:00:00.000Z"}],[48,{"class":"guest","size":1,"made_at":"1970-01-01T00:00:00.000Z"}],[49,{"class":"guest","size":1,"made_at":"1970-01-01T00:00:00.000Z"}]],"claims":[],"promised":50,"claimed":0,"issued":50},"histories":{"guest":{"answers":{"steps":[{"until":3600000000,"all":{"settled":1500,"claimed":500,"most_claimed":500},"finished":{"settled":1500,"claimed":500,"most_claimed":500}},{"until":86400000000,"all":{"settled":1000,"claimed":500,"most_claimed":500},"finished":{"settled":1000,"claimed":500,"most_claimed":500}}]},"open":50}},"wariness":{"level":0,"is_overflowing":false,"calm_units":0}}}
