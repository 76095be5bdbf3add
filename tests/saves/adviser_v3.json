{"policy":{"capacity":100,"max_promised":1000,"max_risk":0.01,"min_history":30},"books":{"open":[[0,{"class":"guest","size":1,"made_at":"1970-01-01T00:00:00.000Z"}],[1,{"class":"guest","size":1,"made_at":"1970-01-01T00:00:00.000Z"}],[2,{"class":"guest","size":1,"made_at":"1970-01-01T00:00:00.000Z"}],[3,{"class":"guest","size":1,"made_at":"1970-01-01T00:00:00.000Z"}],[4,{"class":"guest","size":1,"made_at":"1970-01-01T00:00:00.000Z"}],[5,{"class":"guest","size":1,"made_at":"1970-01-01T00:00:00.000Z"}],[6,{"class":"guest","size":1,"made_at":"1970-01-01T00:00:00.000Z"}],[7,{"class":"guest","size":1,"made_at":"1970-01-01T00:00:00.000Z"}],[8,{"class":"guest","size":1,"made_at":"1970-01-01T00:00:00.000Z"}],[9,{"class":"guest","size":1,"made_at":"1970-01-01T00:00:00.000Z"}],[10,{"class":"guest","size":1,"made_at":"1970-01-01T00:00:00.000Z"}],[11,{"class":"guest","size":1,"made_at":"1970-01-01T00:00:00.000Z"}],[12,{"class":"guest","size":1,"made_at":"1970-01-01T00:00:00.000Z"}],[13,{"class":"guest","size":1,"made_at":"1970-01-01T00:00:00.000Z"}],[14,{"class":"guest","size":1,"made_at":"1970-01-01T00:00:00.000Z"}],[15,{"class":"guest","size":1,"made_at":"1970-01-01T00:00:00.000Z"}],[16,{"class":"guest","size":1,"made_at":"1970-01-01T00:00:00.000Z"}],[17,{"class":"guest","size":1,"made_at":"1970-01-01T00:00:00.000Z"}],[18,{"class":"guest","size":1,"made_at":"1970-01-01T00:00:00.000Z"}],[19,{"class":"guest","size":1,"made_at":"1970-01-01T00:00:00.000Z"}],[20,{"class":"guest","size":1,"made_at":"1970-01-01T00:00:00.000Z"}],[21,{"class":"guest","size":1,"made_at":"1970-01-01T00:00:00.000Z"}],[22,{"class":"guest","size":1,"made_at":"1970-01-01T00:00:00.000Z"}],[23,{"class":"guest","size":1,"made_at":"1970-01-01T00:00:00.000Z"}],[24,{"class":"guest","size":1,"made_at":"1970-01-01T00:00:00.000Z"}],[25,{"class":"guest","size":1,"made_at":"1970-01-01T00:00:00.000Z"}],[26,{"class":"guest","size":1,"made_at":"1970-01-01T00:00:00.000Z"}],[27,{"class":"guest","size":1,"made_at":"1970-01-01T00:00:00.000Z"}],[28,{"class":"guest","size":1,"made_at":"1970-01-01T00:00:00.000Z"}],[29,{"class":"guest","size":1,"made_at":"1970-01-01T00:00:00.000Z"}],[30,{"class":"guest","size":1,"made_at":"1970-01-01T00:00:00.000Z"}],[31,{"class":"guest","size":1,"made_at":"1970-01-01T00:00:00.000Z"}],[32,{"class":"guest","size":1,"made_at":"1970-01-01T00:00:00.000Z"}],[33,{"class":"guest","size":1,"made_at":"1970-01-01T00:00:00.000Z"}],[34,{"class":"guest","size":1,"made_at":"1970-01-01T00:00:00.000Z"}],[35,{"class":"guest","size":1,"made_at":"1970-01-01T00:00:00.000Z"}],[36,{"class":"guest","size":1,"made_at":"1970-01-01T00:00:00.000Z"}],[37,{"class":"guest","size":1,"made_at":"1970-01-01T00:00:00.000Z"}],[38,{"class":"guest","size":1,"made_at":"1970-01-01T00:00:00.000Z"}],[39,{"class":"guest","size":1,"made_at":"1970-01-01T00:00:00.000Z"}],[40,{"class":"guest","size":1,"made_at":"1970-01-01T00:00:00.000Z"}],[41,{"class":"guest","size":1,"made_at":"1970-01-01T00:00:00.000Z"}],[42,{"class":"guest","size":1,"made_at":"1970-01-01T00:00:00.000Z"}],[43,{"class":"guest","size":1,"made_at":"1970-01-01T00:00:00.000Z"}],[44,{"class":"guest","size":1,"made_at":"1970-01-01T00:00:00.000Z"}],[45,{"class":"guest","size":1,"made_at":"1970-01-01T00:00:00.000Z"}],[46,{"class":"guest","size":1,"made_at":"1970-01-01T00:00:00.000Z"}],[47,{"class":"guest","size":1,"made_at":"1970-01-01T00:00:00.000Z"}],[48,{"class":"guest","size":1,"made_at":"1970-01-01T00:00:00.000Z"}],[49,{"class":"guest","size":1,"made_at":"1970-01-01T00:00:00.000Z"}],[50,{"class":"guest","size":1,"made_at":"1970-01-01T00:00:00.000Z"}],[51,{"class":"guest","size":1,"made_at":"1970-01-01T00:00:00.000Z"}],[52,{"class":"guest","size":1,"made_at":"1970-01-01T00:00:00.000Z"}],[53,{"class":"guest","size":1,"made_at":"1970-01-01T00:00:00.000Z"}],[54,{"class":"guest","size":1,"made_at":"1970-01-01T00:00:00.000Z"}],[55,{"class":"guest","size":1,"made_at":"1970-01-01T00:00:00.000Z"}],[56,{"class":"guest","size":1,"made_at":"1970-01-01T00:00:00.000Z"}],[57,{"class":"guest","size":1,"made_at":"1970-01-01T00:00:00.000Z"}],[58,{"class":"guest","size":1,"made_at":"1970-01-01T00:00:00.000Z"}],[59,{"class":"guest","size":1,"made_at":"1970-01-01T00:00:00.000Z"}],[60,{"class":"guest","size":1,"made_at":"1970-01-01T00:00:00.000Z"}],[61,{"class":"guest","size":1,"made_at":"1970-01-01T00:00:00.000Z"}],[62,{"class":"guest","size":1,"made_at":"1970-01-01T00:00:00.000Z"}],[63,{"class":"guest","size":1,"made_at":"1970-01-01T00:00:00.000Z"}],[64,{"class":"guest","size":1,"made_at":"1970-01-01T00:00:00.000Z"}],[65,{"class":"guest","size":1,"made_at":"1970-01-01T00:00:00.000Z"}],[66,{"class":"guest","size":1,"made_at":"1970-01-01T00:00:00.000Z"}],[67,{"class":"guest","size":1,"made_at":"1970-01-01T00:00:00.000Z"}],[68,{"class":"guest","size":1,"made_at":"1970-01-01T00:00:00.000Z"}],[69,{"class":"guest","size":1,"made_at":"1970-01-01T00:00:00.000Z"}],[70,{"class":"guest","size":1,"made_at":"1970-01-01T00:00:00.000Z"}],[71,{"class":"guest","size":1,"made_at":"1970-01-01T00:00:00.000Z"}],[72,{"class":"guest","size":1,"made_at":"1970-01-01T00:00:00.000Z"}],[73,{"class":"guest","size":1,"made_at":"1970-01-01T00:00:00.000Z"}],[74,{"class":"guest","size":1,"made_at":"1970-01-01T00:00:00.000Z"}],[75,{"class":"guest","size":1,"made_at":"1970-01-01T00:00:00.000Z"}],[76,{"class":"guest","size":1,"made_at":"1970-01-01T00:00:00.000Z"}],[77,{"class":"guest","size":1,"made_at":"1970-01-01T00:00:00.000Z"}],[78,{"class":"guest","size":1,"made_at":"1970-01-01T00:00:00.000Z"}],[79,{"class":"guest","size":1,"made_at":"1970-01-01T00:00:00.000Z"}],[80,{"class":"guest","size":1,"made_at":"1970-01-01T00:00:00.000Z"}],[81,{"class":"guest","size":1,"made_at":"1970-01-01T00:00:00.000Z"}],[82,{"class":"guest","size":1,"made_at":"1970-01-01T00:00:00.000Z"}],[83,{"class":"guest","size":1,"made_at":"1970-01-01T00:00:00.000Z"}],[84,{"class":"guest","size":1,"made_at":"1970-01-01T00:00:00.000Z"}],[85,{"class":"guest","size":1,"made_at":"1970-01-01T00:00:00.000Z"}],[86,{"class":"guest","size":1,"made_at":"1970-01-01T00:00:00.000Z"}],[87,{"class":"guest","size":1,"made_at":"1970-01-01T00:00:00.000Z"}],[88,{"class":"guest","size":1,"made_at":"1970-01-01T00:00:00.000Z"}],[89,{"class":"guest","size":1,"made_at":"1970-01-01T00:00:00.000Z"}],[90,{"class":"guest","size":1,"made_at":"1970-01-01T00:00:00.000Z"}],[91,{"class":"guest","size":1,"made_at":"1970-01-01T00:00:00.000Z"}],[92,{"class":"guest","size":1,"made_at":"1970-01-01T00:00:00.000Z"}],[93,{"class":"guest","size":1,"made_at":"1970-01-01T00:00:00.000Z"}],[94,{"class":"guest","size":1,"made_at":"1970-01-01T00:00:00.000Z"}],[95,{"class":"guest","size":1,"made_at":"1970-01-01T00:00:00.000Z"}],[96,{"class":"guest","size":1,"made_at":"1970-01-01T00:00:00.000Z"}],[97,{"class":"guest","size":1,"made_at":"1970-01-01T00:00:00.000Z"}],[98,{"class":"guest","size":1,"made_at":"1970-01-01T00:00:00.000Z"}],[99,{"class":"guest","size":1,"made_at":"1970-01-01T00:00:00.000Z"}],[100,{"class":"guest","size":1,"made_at":"1970-01-01T00:00:00.000Z"}],[101,{"class":"guest","size":1,"made_at":"1970-01-01T00:00:00.000Z"}],[102,{"class":"guest","size":1,"made_at":"1970-01-01T00:00:00.000Z"}],[103,{"class":"guest","size":1,"made_at":"1970-01-01T00:00:00.000Z"}],[104,{"class":"guest","size":1,"made_at":"1970-01-01T00:00:00.000Z"}],[105,{"class":"guest","size":1,"made_at":"1970-01-01T00:00:00.000Z"}],[106,{"class":"guest","size":1,"made_at":"1970-01-01T00:00:00.000Z"}],[107,{"class":"guest","size":1,"made_at":"1970-01-01T00:00:00.000Z"}],[108,{"class":"guest","size":1,"made_at":"1970-01-01T00:00:00.000Z"}],[109,{"class":"guest","size":1,"made_at":"1970-01-01T00:00:00.000Z"}],[110,{"class":"guest","size":1,"made_at":"1970-01-01T00:00:00.000Z"}],[111,{"class":"guest","size":1,"made_at":"1970-01-01T00:00:00.000Z"}],[112,{"class":"guest","size":1,"made_at":"1970-01-01T00:00:00.000Z"}],[113,{"class":"guest","size":1,"made_at":"1970-01-01T00:00:00.000Z"}],[114,{"class":"guest","size":1,"made_at":"1970-01-01T00:00:00.000Z"}],[115,{"class":"guest","size":1,"made_at":"1970-01-01T00:00:00.000Z"}],[116,{"class":"guest","size":1,"made_at":"1970-01-01T00:00:00.000Z"}],[117,{"class":"guest","size":1,"made_at":"1970-01-01T00:00:00.000Z"}],[118,{"class":"guest","size":1,"made_at":"1970-01-01T00:00:00.000Z"}],[119,{"class":"guest","size":1,"made_at":"1970-01-01T00:00:00.000Z"}],[120,{"class":"guest","size":1,"made_at":"1970-01-01T00:00:00.000Z"}],[121,{"class":"guest","size":1,"made_at":"1970-01-01T00:00:00.000Z"}],[122,{"class":"guest","size":1,"made_at":"1970-01-01T00:00:00.000Z"}],[123,{"class":"guest","size":1,"made_at":"1970-01-01T00:00:00.000Z"}],[124,{"class":"guest","size":1,"made_at":"1970-01-01T00:00:00.000Z"}],[125,{"class":"guest","size":1,"made_at":"1970-01-01T00:00:00.000Z"}],[126,{"class":"guest","size":1,"made_at":"1970-01-01T00:00:00.000Z"}],[127,{"class":"guest","size":1,"made_at":"1970-01-01T00:00:00.000Z"}],[128,{"class":"guest","size":1,"made_at":"1970-01-01T00:00:00.000Z"}],[129,{"class":"guest","size":1,"made_at":"1970-01-01T00:00:00.000Z"}],[130,{"class":"guest","size":1,"made_at":"1970-01-01T00:00:00.000Z"}],[131,{"class":"guest","size":1,"made_at":"1970-01-01T00:00:00.000Z"}],[132,{"class":"guest","size":1,"made_at":"1970-01-01T00:00:00.000Z"}],[133,{"class":"guest","size":1,"made_at":"1970-01-01T00:00:00.000Z"}],[134,{"class":"guest","size":1,"made_at":"1970-01-01T00:00:00.000Z"}],[135,{"class":"guest","size":1,"made_at":"1970-01-01T00:00:00.000Z"}],[136,{"class":"guest","size":1,"made_at":"1970-01-01T00:00:00.000Z"}],[137,{"class":"guest","size":1,"made_at":"1970-01-01T00:00:00.000Z"}],[138,{"class":"guest","size":1,"made_at":"1970-01-01T00:00:00.000Z"}],[139,{"class":"guest","size":1,"made_at":"1970-01-01T00:00:00.000Z"}],[140,{"class":"guest","size":1,"made_at":"1970-01-01T00:00:00.000Z"}],[141,{"class":"guest","size":1,"made_at":"1970-01-01T00:00:00.000Z"}],[142,{"class":"guest","size":1,"made_at":"1970-01-01T00:00:00.000Z"}],[143,{"class":"guest","size":1,"made_at":"1970-01-01T00:00:00.000Z"}],[144,{"class":"guest","size":1,"made_at":"1970-01-01T00:00:00.000Z"}],[145,{"class":"guest","size":1,"made_at":"1970-01-01T00:00:00.000Z"}],[146,{"class":"guest","size":1,"made_at":"1970-01-01T00:00:00.000Z"}],[147,{"class":"guest","size":1,"made_at":"1970-01-01T00:00:00.000Z"}],[148,{"class":"guest","size":1,"made_at":"1970-01-01T00:00:00.000Z"}],[149,{"class":"guest","size":1,"made_at":"1970-01-01T00:00:00.000Z"}],[150,{"class":"guest","size":1,"made_at":"1970-01-01T00:00:00.000Z"}],[151,{"class":"guest","size":1,"made_at":"1970-01-01T00:00:00.000Z"}],[152,{"class":"guest","size":1,"made_at":"1970-01-01T00:00:00.000Z"}],[153,{"class":"guest","size":1,"made_at":"1970-01-01T00:00:00.000Z"}],[154,{"class":"guest","size":1,"made_at":"1970-01-01T00:00:00.000Z"}],[155,{"class":"guest","size":1,"made_at":"1970-01-01T00:00:00.000Z"}],[156,{"class":"guest","size":1,"made_at":"1970-01-01T00:00:00.000Z"}],[157,{"class":"guest","size":1,"made_at":"1970-01-01T00:00:00.000Z"}],[158,{"class":"guest","size":1,"made_at":"1970-01-01T00:00:00.000Z"}],[159,{"class":"guest","size":1,"made_at":"1970-01-01T00:00:00.000Z"}]],"claims":[],"promised":160,"claimed":0,"issued":160},"histories":{"guest":{"stet_version":3,"answers":{"steps":[{"until":86400000000,"all":{"settled":1000,"claimed":500,"most_claimed":500},"finished":{"settled":1000,"claimed":500,"most_claimed":500}}]},"open":160}},"wariness":{"level":0,"is_overflowing":false,"calm_units":0}}
