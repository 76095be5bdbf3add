{"stet_version":2,"policy":{"capacity":100,"max_promised":1000,"max_risk":0.01,"min_history":30},"own":{"books":{"open":[],"claims":[],"promised":0,"claimed":0},"histories":{"guest":{"stet_version":3,"answers":{"steps":[{"until":86400000000,"all":{"settled":1000,"claimed":500,"most_claimed":500},"finished":{"settled":1000,"claimed":500,"most_claimed":500}}]},"open":0}},"standing":{"as_of":0,"calm_units":0,"worn":0}},"issued":480,"wariness":{"level":1,"changes":1,"last_overflow":1,"worn":0},"pools":{"mon":{"policy":{"capacity":100,"max_promised":1000,"max_risk":0.01,"min_history":30},"number":0,"pool":{"books":{"open":[[159,{"class":"guest","size":1,"made_at":"1970-01-01T00:00:00.000Z"}],[158,{"class":"guest","size":1,"made_at":"1970-01-01T00:00:00.000Z"}],[157,{"class":"guest","size":1,"made_at":"1970-01-01T00:00:00.000Z"}],[156,{"class":"guest","size":1,"made_at":"1970-01-01T00:00:00.000Z"}],[155,{"class":"guest","size":1,"made_at":"1970-01-01T00:00:00.000Z"}],[154,{"class":"guest","size":1,"made_at":"1970-01-01T00:00:00.000Z"}],[153,{"class":"guest","size":1,"made_at":"1970-01-01T00:00:00.000Z"}],[152,{"class":"guest","size":1,"made_at":"1970-01-01T00:00:00.000Z"}],[151,{"class":"guest","size":1,"made_at":"1970-01-01T00:00:00.000Z"}],[150,{"class":"guest","size":1,"made_at":"1970-01-01T00:00:00.000Z"}],[149,{"class":"guest","size":1,"made_at":"1970-01-01T00:00:00.000Z"}],[148,{"class":"guest","size":1,"made_at":"1970-01-01T00:00:00.000Z"}],[147,{"class":"guest","size":1,"made_at":"1970-01-01T00:00:00.000Z"}],[146,{"class":"guest","size":1,"made_at":"1970-01-01T00:00:00.000Z"}],[145,{"class":"guest","size":1,"made_at":"1970-01-01T00:00:00.000Z"}],[144,{"class":"guest","size":1,"made_at":"1970-01-01T00:00:00.000Z"}],[143,{"class":"guest","size":1,"made_at":"1970-01-01T00:00:00.000Z"}],[142,{"class":"guest","size":1,"made_at":"1970-01-01T00:00:00.000Z"}],[141,{"class":"guest","size":1,"made_at":"1970-01-01T00:00:00.000Z"}],[140,{"class":"guest","size":1,"made_at":"1970-01-01T00:00:00.000Z"}],[139,{"class":"guest","size":1,"made_at":"1970-01-01T00:00:00.000Z"}],[138,{"class":"guest","size":1,"made_at":"1970-01-01T00:00:00.000Z"}],[137,{"class":"guest","size":1,"made_at":"1970-01-01T00:00:00.000Z"}],[136,{"class":"guest","size":1,"made_at":"1970-01-01T00:00:00.000Z"}],[135,{"class":"guest","size":1,"made_at":"1970-01-01T00:00:00.000Z"}],[134,{"class":"guest","size":1,"made_at":"1970-01-01T00:00:00.000Z"}],[133,{"class":"guest","size":1,"made_at":"1970-01-01T00:00:00.000Z"}],[132,{"class":"guest","size":1,"made_at":"1970-01-01T00:00:00.000Z"}],[131,{"class":"guest","size":1,"made_at":"1970-01-01T00:00:00.000Z"}],[130,{"class":"guest","size":1,"made_at":"1970-01-01T00:00:00.000Z"}],[129,{"class":"guest","size":1,"made_at":"1970-01-01T00:00:00.000Z"}],[128,{"class":"guest","size":1,"made_at":"1970-01-01T00:00:00.000Z"}],[127,{"class":"guest","size":1,"made_at":"1970-01-01T00:00:00.000Z"}],[126,{"class":"guest","size":1,"made_at":"1970-01-01T00:00:00.000Z"}],[125,{"class":"guest","size":1,"made_at":"1970-01-01T00:00:00.000Z"}],[124,{"class":"guest","size":1,"made_at":"1970-01-01T00:00:00.000Z"}],[123,{"class":"guest","size":1,"made_at":"1970-01-01T00:00:00.000Z"}],[122,{"class":"guest","size":1,"made_at":"1970-01-01T00:00:00.000Z"}],[121,{"class":"guest","size":1,"made_at":"1970-01-01T00:00:00.000Z"}],[120,{"class":"guest","size":1,"made_at":"1970-01-01T00:00:00.000Z"}],[119,{"class":"guest","size":1,"made_at":"1970-01-01T00:00:00.000Z"}],[118,{"class":"guest","size":1,"made_at":"1970-01-01T00:00:00.000Z"}],[117,{"class":"guest","size":1,"made_at":"1970-01-01T00:00:00.000Z"}],[116,{"class":"guest","size":1,"made_at":"1970-01-01T00:00:00.000Z"}],[115,{"class":"guest","size":1,"made_at":"1970-01-01T00:00:00.000Z"}],[114,{"class":"guest","size":1,"made_at":"1970-01-01T00:00:00.000Z"}],[113,{"class":"guest","size":1,"made_at":"1970-01-01T00:00:00.000Z"}],[112,{"class":"guest","size":1,"made_at":"1970-01-01T00:00:00.000Z"}],[111,{"class":"guest","size":1,"made_at":"1970-01-01T00:00:00.000Z"}],[110,{"class":"guest","size":1,"made_at":"1970-01-01T00:00:00.000Z"}],[109,{"class":"guest","size":1,"made_at":"1970-01-01T00:00:00.000Z"}],[108,{"class":"guest","size":1,"made_at":"1970-01-01T00:00:00.000Z"}],[107,{"class":"guest","size":1,"made_at":"1970-01-01T00:00:00.000Z"}],[106,{"class":"guest","size":1,"made_at":"1970-01-01T00:00:00.000Z"}],[105,{"class":"guest","size":1,"made_at":"1970-01-01T00:00:00.000Z"}]],"claims":[[0,1],[1,1],[2,1],[3,1],[4,1],[5,1],[6,1],[7,1],[8,1],[9,1],[10,1],[11,1],[12,1],[13,1],[14,1],[15,1],[16,1],[17,1],[18,1],[19,1],[20,1],[21,1],[22,1],[23,1],[24,1],[25,1],[26,1],[27,1],[28,1],[29,1],[30,1],[31,1],[32,1],[33,1],[34,1],[35,1],[36,1],[37,1],[38,1],[39,1],[40,1],[41,1],[42,1],[43,1],[44,1],[45,1],[46,1],[47,1],[48,1],[49,1],[50,1],[51,1],[52,1],[53,1],[54,1],[55,1],[56,1],[57,1],[58,1],[59,1],[60,1],[61,1],[62,1],[63,1],[64,1],[65,1],[66,1],[67,1],[68,1],[69,1],[70,1],[71,1],[72,1],[73,1],[74,1],[75,1],[76,1],[77,1],[78,1],[79,1],[80,1],[81,1],[82,1],[83,1],[84,1],[85,1],[86,1],[87,1],[88,1],[89,1],[90,1],[91,1],[92,1],[93,1],[94,1],[95,1],[96,1],[97,1],[98,1],[99,1],[100,1],[101,1],[102,1],[103,1],[104,1]],"promised":160,"claimed":105},"histories":{"guest":{"stet_version":3,"answers":{"steps":[{"until":86400000000,"all":{"settled":105,"claimed":105,"most_claimed":105},"finished":{"settled":0,"claimed":0,"most_claimed":0}}]},"open":55}},"standing":{"as_of":0,"calm_units":0,"worn":0}}},"tue":{"policy":{"capacity":100,"max_promised":1000,"max_risk":0.01,"min_history":30},"number":1,"pool":{"books":{"open":[[319,{"class":"guest","size":1,"made_at":"1970-01-01T00:00:00.000Z"}],[318,{"class":"guest","size":1,"made_at":"1970-01-01T00:00:00.000Z"}],[317,{"class":"guest","size":1,"made_at":"1970-01-01T00:00:00.000Z"}],[316,{"class":"guest","size":1,"made_at":"1970-01-01T00:00:00.000Z"}],[315,{"class":"guest","size":1,"made_at":"1970-01-01T00:00:00.000Z"}],[314,{"class":"guest","size":1,"made_at":"1970-01-01T00:00:00.000Z"}],[313,{"class":"guest","size":1,"made_at":"1970-01-01T00:00:00.000Z"}],[312,{"class":"guest","size":1,"made_at":"1970-01-01T00:00:00.000Z"}],[311,{"class":"guest","size":1,"made_at":"1970-01-01T00:00:00.000Z"}],[310,{"class":"guest","size":1,"made_at":"1970-01-01T00:00:00.000Z"}],[309,{"class":"guest","size":1,"made_at":"1970-01-01T00:00:00.000Z"}],[308,{"class":"guest","size":1,"made_at":"1970-01-01T00:00:00.000Z"}],[307,{"class":"guest","size":1,"made_at":"1970-01-01T00:00:00.000Z"}],[306,{"class":"guest","size":1,"made_at":"1970-01-01T00:00:00.000Z"}],[305,{"class":"guest","size":1,"made_at":"1970-01-01T00:00:00.000Z"}],[304,{"class":"guest","size":1,"made_at":"1970-01-01T00:00:00.000Z"}],[303,{"class":"guest","size":1,"made_at":"1970-01-01T00:00:00.000Z"}],[302,{"class":"guest","size":1,"made_at":"1970-01-01T00:00:00.000Z"}],[301,{"class":"guest","size":1,"made_at":"1970-01-01T00:00:00.000Z"}],[300,{"class":"guest","size":1,"made_at":"1970-01-01T00:00:00.000Z"}],[299,{"class":"guest","size":1,"made_at":"1970-01-01T00:00:00.000Z"}],[298,{"class":"guest","size":1,"made_at":"1970-01-01T00:00:00.000Z"}],[297,{"class":"guest","size":1,"made_at":"1970-01-01T00:00:00.000Z"}],[296,{"class":"guest","size":1,"made_at":"1970-01-01T00:00:00.000Z"}],[295,{"class":"guest","size":1,"made_at":"1970-01-01T00:00:00.000Z"}],[294,{"class":"guest","size":1,"made_at":"1970-01-01T00:00:00.000Z"}],[293,{"class":"guest","size":1,"made_at":"1970-01-01T00:00:00.000Z"}],[292,{"class":"guest","size":1,"made_at":"1970-01-01T00:00:00.000Z"}],[291,{"class":"guest","size":1,"made_at":"1970-01-01T00:00:00.000Z"}],[290,{"class":"guest","size":1,"made_at":"1970-01-01T00:00:00.000Z"}],[289,{"class":"guest","size":1,"made_at":"1970-01-01T00:00:00.000Z"}],[288,{"class":"guest","size":1,"made_at":"1970-01-01T00:00:00.000Z"}],[287,{"class":"guest","size":1,"made_at":"1970-01-01T00:00:00.000Z"}],[286,{"class":"guest","size":1,"made_at":"1970-01-01T00:00:00.000Z"}],[285,{"class":"guest","size":1,"made_at":"1970-01-01T00:00:00.000Z"}],[284,{"class":"guest","size":1,"made_at":"1970-01-01T00:00:00.000Z"}],[283,{"class":"guest","size":1,"made_at":"1970-01-01T00:00:00.000Z"}],[282,{"class":"guest","size":1,"made_at":"1970-01-01T00:00:00.000Z"}],[281,{"class":"guest","size":1,"made_at":"1970-01-01T00:00:00.000Z"}],[280,{"class":"guest","size":1,"made_at":"1970-01-01T00:00:00.000Z"}],[279,{"class":"guest","size":1,"made_at":"1970-01-01T00:00:00.000Z"}],[278,{"class":"guest","size":1,"made_at":"1970-01-01T00:00:00.000Z"}],[277,{"class":"guest","size":1,"made_at":"1970-01-01T00:00:00.000Z"}],[276,{"class":"guest","size":1,"made_at":"1970-01-01T00:00:00.000Z"}],[275,{"class":"guest","size":1,"made_at":"1970-01-01T00:00:00.000Z"}],[274,{"class":"guest","size":1,"made_at":"1970-01-01T00:00:00.000Z"}],[273,{"class":"guest","size":1,"made_at":"1970-01-01T00:00:00.000Z"}],[272,{"class":"guest","size":1,"made_at":"1970-01-01T00:00:00.000Z"}],[271,{"class":"guest","size":1,"made_at":"1970-01-01T00:00:00.000Z"}],[270,{"class":"guest","size":1,"made_at":"1970-01-01T00:00:00.000Z"}],[269,{"class":"guest","size":1,"made_at":"1970-01-01T00:00:00.000Z"}],[268,{"class":"guest","size":1,"made_at":"1970-01-01T00:00:00.000Z"}],[267,{"class":"guest","size":1,"made_at":"1970-01-01T00:00:00.000Z"}],[266,{"class":"guest","size":1,"made_at":"1970-01-01T00:00:00.000Z"}],[265,{"class":"guest","size":1,"made_at":"1970-01-01T00:00:00.000Z"}]],"claims":[[160,1],[161,1],[162,1],[163,1],[164,1],[165,1],[166,1],[167,1],[168,1],[169,1],[170,1],[171,1],[172,1],[173,1],[174,1],[175,1],[176,1],[177,1],[178,1],[179,1],[180,1],[181,1],[182,1],[183,1],[184,1],[185,1],[186,1],[187,1],[188,1],[189,1],[190,1],[191,1],[192,1],[193,1],[194,1],[195,1],[196,1],[197,1],[198,1],[199,1],[200,1],[201,1],[202,1],[203,1],[204,1],[205,1],[206,1],[207,1],[208,1],[209,1],[210,1],[211,1],[212,1],[213,1],[214,1],[215,1],[216,1],[217,1],[218,1],[219,1],[220,1],[221,1],[222,1],[223,1],[224,1],[225,1],[226,1],[227,1],[228,1],[229,1],[230,1],[231,1],[232,1],[233,1],[234,1],[235,1],[236,1],[237,1],[238,1],[239,1],[240,1],[241,1],[242,1],[243,1],[244,1],[245,1],[246,1],[247,1],[248,1],[249,1],[250,1],[251,1],[252,1],[253,1],[254,1],[255,1],[256,1],[257,1],[258,1],[259,1],[260,1],[261,1],[262,1],[263,1],[264,1]],"promised":160,"claimed":105},"histories":{"guest":{"stet_version":3,"answers":{"steps":[{"until":86400000000,"all":{"settled":105,"claimed":105,"most_claimed":105},"finished":{"settled":0,"claimed":0,"most_claimed":0}}]},"open":55}},"standing":{"as_of":0,"calm_units":0,"worn":0}}},"wed":{"policy":{"capacity":100,"max_promised":1000,"max_risk":0.01,"min_history":30},"number":2,"pool":{"books":{"open":[[479,{"class":"guest","size":1,"made_at":"1970-01-01T00:00:00.000Z"}],[478,{"class":"guest","size":1,"made_at":"1970-01-01T00:00:00.000Z"}],[477,{"class":"guest","size":1,"made_at":"1970-01-01T00:00:00.000Z"}],[476,{"class":"guest","size":1,"made_at":"1970-01-01T00:00:00.000Z"}],[475,{"class":"guest","size":1,"made_at":"1970-01-01T00:00:00.000Z"}],[474,{"class":"guest","size":1,"made_at":"1970-01-01T00:00:00.000Z"}],[473,{"class":"guest","size":1,"made_at":"1970-01-01T00:00:00.000Z"}],[472,{"class":"guest","size":1,"made_at":"1970-01-01T00:00:00.000Z"}],[471,{"class":"guest","size":1,"made_at":"1970-01-01T00:00:00.000Z"}],[470,{"class":"guest","size":1,"made_at":"1970-01-01T00:00:00.000Z"}],[469,{"class":"guest","size":1,"made_at":"1970-01-01T00:00:00.000Z"}],[468,{"class":"guest","size":1,"made_at":"1970-01-01T00:00:00.000Z"}],[467,{"class":"guest","size":1,"made_at":"1970-01-01T00:00:00.000Z"}],[466,{"class":"guest","size":1,"made_at":"1970-01-01T00:00:00.000Z"}],[465,{"class":"guest","size":1,"made_at":"1970-01-01T00:00:00.000Z"}],[464,{"class":"guest","size":1,"made_at":"1970-01-01T00:00:00.000Z"}],[463,{"class":"guest","size":1,"made_at":"1970-01-01T00:00:00.000Z"}],[462,{"class":"guest","size":1,"made_at":"1970-01-01T00:00:00.000Z"}],[461,{"class":"guest","size":1,"made_at":"1970-01-01T00:00:00.000Z"}],[460,{"class":"guest","size":1,"made_at":"1970-01-01T00:00:00.000Z"}],[459,{"class":"guest","size":1,"made_at":"1970-01-01T00:00:00.000Z"}],[458,{"class":"guest","size":1,"made_at":"1970-01-01T00:00:00.000Z"}],[457,{"class":"guest","size":1,"made_at":"1970-01-01T00:00:00.000Z"}],[456,{"class":"guest","size":1,"made_at":"1970-01-01T00:00:00.000Z"}],[455,{"class":"guest","size":1,"made_at":"1970-01-01T00:00:00.000Z"}],[454,{"class":"guest","size":1,"made_at":"1970-01-01T00:00:00.000Z"}],[453,{"class":"guest","size":1,"made_at":"1970-01-01T00:00:00.000Z"}],[452,{"class":"guest","size":1,"made_at":"1970-01-01T00:00:00.000Z"}],[451,{"class":"guest","size":1,"made_at":"1970-01-01T00:00:00.000Z"}],[450,{"class":"guest","size":1,"made_at":"1970-01-01T00:00:00.000Z"}],[449,{"class":"guest","size":1,"made_at":"1970-01-01T00:00:00.000Z"}],[448,{"class":"guest","size":1,"made_at":"1970-01-01T00:00:00.000Z"}],[447,{"class":"guest","size":1,"made_at":"1970-01-01T00:00:00.000Z"}],[446,{"class":"guest","size":1,"made_at":"1970-01-01T00:00:00.000Z"}],[445,{"class":"guest","size":1,"made_at":"1970-01-01T00:00:00.000Z"}],[444,{"class":"guest","size":1,"made_at":"1970-01-01T00:00:00.000Z"}],[443,{"class":"guest","size":1,"made_at":"1970-01-01T00:00:00.000Z"}],[442,{"class":"guest","size":1,"made_at":"1970-01-01T00:00:00.000Z"}],[441,{"class":"guest","size":1,"made_at":"1970-01-01T00:00:00.000Z"}],[440,{"class":"guest","size":1,"made_at":"1970-01-01T00:00:00.000Z"}],[439,{"class":"guest","size":1,"made_at":"1970-01-01T00:00:00.000Z"}],[438,{"class":"guest","size":1,"made_at":"1970-01-01T00:00:00.000Z"}],[437,{"class":"guest","size":1,"made_at":"1970-01-01T00:00:00.000Z"}],[436,{"class":"guest","size":1,"made_at":"1970-01-01T00:00:00.000Z"}],[435,{"class":"guest","size":1,"made_at":"1970-01-01T00:00:00.000Z"}],[434,{"class":"guest","size":1,"made_at":"1970-01-01T00:00:00.000Z"}],[433,{"class":"guest","size":1,"made_at":"1970-01-01T00:00:00.000Z"}],[432,{"class":"guest","size":1,"made_at":"1970-01-01T00:00:00.000Z"}],[431,{"class":"guest","size":1,"made_at":"1970-01-01T00:00:00.000Z"}],[430,{"class":"guest","size":1,"made_at":"1970-01-01T00:00:00.000Z"}],[429,{"class":"guest","size":1,"made_at":"1970-01-01T00:00:00.000Z"}],[428,{"class":"guest","size":1,"made_at":"1970-01-01T00:00:00.000Z"}],[427,{"class":"guest","size":1,"made_at":"1970-01-01T00:00:00.000Z"}],[426,{"class":"guest","size":1,"made_at":"1970-01-01T00:00:00.000Z"}],[425,{"class":"guest","size":1,"made_at":"1970-01-01T00:00:00.000Z"}],[424,{"class":"guest","size":1,"made_at":"1970-01-01T00:00:00.000Z"}],[423,{"class":"guest","size":1,"made_at":"1970-01-01T00:00:00.000Z"}],[422,{"class":"guest","size":1,"made_at":"1970-01-01T00:00:00.000Z"}],[421,{"class":"guest","size":1,"made_at":"1970-01-01T00:00:00.000Z"}],[420,{"class":"guest","size":1,"made_at":"1970-01-01T00:00:00.000Z"}]],"claims":[[320,1],[321,1],[322,1],[323,1],[324,1],[325,1],[326,1],[327,1],[328,1],[329,1],[330,1],[331,1],[332,1],[333,1],[334,1],[335,1],[336,1],[337,1],[338,1],[339,1],[340,1],[341,1],[342,1],[343,1],[344,1],[345,1],[346,1],[347,1],[348,1],[349,1],[350,1],[351,1],[352,1],[353,1],[354,1],[355,1],[356,1],[357,1],[358,1],[359,1],[360,1],[361,1],[362,1],[363,1],[364,1],[365,1],[366,1],[367,1],[368,1],[369,1],[370,1],[371,1],[372,1],[373,1],[374,1],[375,1],[376,1],[377,1],[378,1],[379,1],[380,1],[381,1],[382,1],[383,1],[384,1],[385,1],[386,1],[387,1],[388,1],[389,1],[390,1],[391,1],[392,1],[393,1],[394,1],[395,1],[396,1],[397,1],[398,1],[399,1],[400,1],[401,1],[402,1],[403,1],[404,1],[405,1],[406,1],[407,1],[408,1],[409,1],[410,1],[411,1],[412,1],[413,1],[414,1],[415,1],[416,1],[417,1],[418,1],[419,1]],"promised":160,"claimed":100},"histories":{"guest":{"stet_version":3,"answers":{"steps":[{"until":86400000000,"all":{"settled":100,"claimed":100,"most_claimed":100},"finished":{"settled":0,"claimed":0,"most_claimed":0}}]},"open":60}},"standing":{"as_of":0,"calm_units":0,"worn":0}}}},"pools_opened":3,"homes":[[0,"mon"],[1,"mon"],[2,"mon"],[3,"mon"],[4,"mon"],[5,"mon"],[6,"mon"],[7,"mon"],[8,"mon"],[9,"mon"],[10,"mon"],[11,"mon"],[12,"mon"],[13,"mon"],[14,"mon"],[15,"mon"],[16,"mon"],[17,"mon"],[18,"mon"],[19,"mon"],[20,"mon"],[21,"mon"],[22,"mon"],[23,"mon"],[24,"mon"],[25,"mon"],[26,"mon"],[27,"mon"],[28,"mon"],[29,"mon"],[30,"mon"],[31,"mon"],[32,"mon"],[33,"mon"],[34,"mon"],[35,"mon"],[36,"mon"],[37,"mon"],[38,"mon"],[39,"mon"],[40,"mon"],[41,"mon"],[42,"mon"],[43,"mon"],[44,"mon"],[45,"mon"],[46,"mon"],[47,"mon"],[48,"mon"],[49,"mon"],[50,"mon"],[51,"mon"],[52,"mon"],[53,"mon"],[54,"mon"],[55,"mon"],[56,"mon"],[57,"mon"],[58,"mon"],[59,"mon"],[60,"mon"],[61,"mon"],[62,"mon"],[63,"mon"],[64,"mon"],[65,"mon"],[66,"mon"],[67,"mon"],[68,"mon"],[69,"mon"],[70,"mon"],[71,"mon"],[72,"mon"],[73,"mon"],[74,"mon"],[75,"mon"],[76,"mon"],[77,"mon"],[78,"mon"],[79,"mon"],[80,"mon"],[81,"mon"],[82,"mon"],[83,"mon"],[84,"mon"],[85,"mon"],[86,"mon"],[87,"mon"],[88,"mon"],[89,"mon"],[90,"mon"],[91,"mon"],[92,"mon"],[93,"mon"],[94,"mon"],[95,"mon"],[96,"mon"],[97,"mon"],[98,"mon"],[99,"mon"],[100,"mon"],[101,"mon"],[102,"mon"],[103,"mon"],[104,"mon"],[105,"mon"],[106,"mon"],[107,"mon"],[108,"mon"],[109,"mon"],[110,"mon"],[111,"mon"],[112,"mon"],[113,"mon"],[114,"mon"],[115,"mon"],[116,"mon"],[117,"mon"],[118,"mon"],[119,"mon"],[120,"mon"],[121,"mon"],[122,"mon"],[123,"mon"],[124,"mon"],[125,"mon"],[126,"mon"],[127,"mon"],[128,"mon"],[129,"mon"],[130,"mon"],[131,"mon"],[132,"mon"],[133,"mon"],[134,"mon"],[135,"mon"],[136,"mon"],[137,"mon"],[138,"mon"],[139,"mon"],[140,"mon"],[141,"mon"],[142,"mon"],[143,"mon"],[144,"mon"],[145,"mon"],[146,"mon"],[147,"mon"],[148,"mon"],[149,"mon"],[150,"mon"],[151,"mon"],[152,"mon"],[153,"mon"],[154,"mon"],[155,"mon"],[156,"mon"],[157,"mon"],[158,"mon"],[159,"mon"],[160,"tue"],[161,"tue"],[162,"tue"],[163,"tue"],[164,"tue"],[165,"tue"],[166,"tue"],[167,"tue"],[168,"tue"],[169,"tue"],[170,"tue"],[171,"tue"],[172,"tue"],[173,"tue"],[174,"tue"],[175,"tue"],[176,"tue"],[177,"tue"],[178,"tue"],[179,"tue"],[180,"tue"],[181,"tue"],[182,"tue"],[183,"tue"],[184,"tue"],[185,"tue"],[186,"tue"],[187,"tue"],[188,"tue"],[189,"tue"],[190,"tue"],[191,"tue"],[192,"tue"],[193,"tue"],[194,"tue"],[195,"tue"],[196,"tue"],[197,"tue"],[198,"tue"],[199,"tue"],[200,"tue"],[201,"tue"],[202,"tue"],[203,"tue"],[204,"tue"],[205,"tue"],[206,"tue"],[207,"tue"],[208,"tue"],[209,"tue"],[210,"tue"],[211,"tue"],[212,"tue"],[213,"tue"],[214,"tue"],[215,"tue"],[216,"tue"],[217,"tue"],[218,"tue"],[219,"tue"],[220,"tue"],[221,"tue"],[222,"tue"],[223,"tue"],[224,"tue"],[225,"tue"],[226,"tue"],[227,"tue"],[228,"tue"],[229,"tue"],[230,"tue"],[231,"tue"],[232,"tue"],[233,"tue"],[234,"tue"],[235,"tue"],[236,"tue"],[237,"tue"],[238,"tue"],[239,"tue"],[240,"tue"],[241,"tue"],[242,"tue"],[243,"tue"],[244,"tue"],[245,"tue"],[246,"tue"],[247,"tue"],[248,"tue"],[249,"tue"],[250,"tue"],[251,"tue"],[252,"tue"],[253,"tue"],[254,"tue"],[255,"tue"],[256,"tue"],[257,"tue"],[258,"tue"],[259,"tue"],[260,"tue"],[261,"tue"],[262,"tue"],[263,"tue"],[264,"tue"],[265,"tue"],[266,"tue"],[267,"tue"],[268,"tue"],[269,"tue"],[270,"tue"],[271,"tue"],[272,"tue"],[273,"tue"],[274,"tue"],[275,"tue"],[276,"tue"],[277,"tue"],[278,"tue"],[279,"tue"],[280,"tue"],[281,"tue"],[282,"tue"],[283,"tue"],[284,"tue"],[285,"tue"],[286,"tue"],[287,"tue"],[288,"tue"],[289,"tue"],[290,"tue"],[291,"tue"],[292,"tue"],[293,"tue"],[294,"tue"],[295,"tue"],[296,"tue"],[297,"tue"],[298,"tue"],[299,"tue"],[300,"tue"],[301,"tue"],[302,"tue"],[303,"tue"],[304,"tue"],[305,"tue"],[306,"tue"],[307,"tue"],[308,"tue"],[309,"tue"],[310,"tue"],[311,"tue"],[312,"tue"],[313,"tue"],[314,"tue"],[315,"tue"],[316,"tue"],[317,"tue"],[318,"tue"],[319,"tue"],[320,"wed"],[321,"wed"],[322,"wed"],[323,"wed"],[324,"wed"],[325,"wed"],[326,"wed"],[327,"wed"],[328,"wed"],[329,"wed"],[330,"wed"],[331,"wed"],[332,"wed"],[333,"wed"],[334,"wed"],[335,"wed"],[336,"wed"],[337,"wed"],[338,"wed"],[339,"wed"],[340,"wed"],[341,"wed"],[342,"wed"],[343,"wed"],[344,"wed"],[345,"wed"],[346,"wed"],[347,"wed"],[348,"wed"],[349,"wed"],[350,"wed"],[351,"wed"],[352,"wed"],[353,"wed"],[354,"wed"],[355,"wed"],[356,"wed"],[357,"wed"],[358,"wed"],[359,"wed"],[360,"wed"],[361,"wed"],[362,"wed"],[363,"wed"],[364,"wed"],[365,"wed"],[366,"wed"],[367,"wed"],[368,"wed"],[369,"wed"],[370,"wed"],[371,"wed"],[372,"wed"],[373,"wed"],[374,"wed"],[375,"wed"],[376,"wed"],[377,"wed"],[378,"wed"],[379,"wed"],[380,"wed"],[381,"wed"],[382,"wed"],[383,"wed"],[384,"wed"],[385,"wed"],[386,"wed"],[387,"wed"],[388,"wed"],[389,"wed"],[390,"wed"],[391,"wed"],[392,"wed"],[393,"wed"],[394,"wed"],[395,"wed"],[396,"wed"],[397,"wed"],[398,"wed"],[399,"wed"],[400,"wed"],[401,"wed"],[402,"wed"],[403,"wed"],[404,"wed"],[405,"wed"],[406,"wed"],[407,"wed"],[408,"wed"],[409,"wed"],[410,"wed"],[411,"wed"],[412,"wed"],[413,"wed"],[414,"wed"],[415,"wed"],[416,"wed"],[417,"wed"],[418,"wed"],[419,"wed"],[420,"wed"],[421,"wed"],[422,"wed"],[423,"wed"],[424,"wed"],[425,"wed"],[426,"wed"],[427,"wed"],[428,"wed"],[429,"wed"],[430,"wed"],[431,"wed"],[432,"wed"],[433,"wed"],[434,"wed"],[435,"wed"],[436,"wed"],[437,"wed"],[438,"wed"],[439,"wed"],[440,"wed"],[441,"wed"],[442,"wed"],[443,"wed"],[444,"wed"],[445,"wed"],[446,"wed"],[447,"wed"],[448,"wed"],[449,"wed"],[450,"wed"],[451,"wed"],[452,"wed"],[453,"wed"],[454,"wed"],[455,"wed"],[456,"wed"],[457,"wed"],[458,"wed"],[459,"wed"],[460,"wed"],[461,"wed"],[462,"wed"],[463,"wed"],[464,"wed"],[465,"wed"],[466,"wed"],[467,"wed"],[468,"wed"],[469,"wed"],[470,"wed"],[471,"wed"],[472,"wed"],[473,"wed"],[474,"wed"],[475,"wed"],[476,"wed"],[477,"wed"],[478,"wed"],[479,"wed"]]}
