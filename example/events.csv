time,user,event,campaign,amount
2026-03-01T09:00:00Z,ann,click,brand-search,
2026-03-02T18:30:00Z,ann,click,spring-feed,
2026-03-03T08:00:00Z,ann,view,come-back,
2026-03-03T08:05:00Z,ann,install,,
2026-03-04T12:00:00Z,ann,purchase,,4.99
2026-03-20T10:00:00Z,ann,click,come-back,
2026-04-20T19:00:00Z,ann,click,come-back,
2026-04-20T19:02:00Z,ann,install,,
2026-04-21T07:45:00Z,ann,purchase,,19.99
2026-03-01T11:00:00Z,bob,click,brand-search,
2026-03-10T11:00:00Z,bob,install,,
2026-03-11T20:00:00Z,bob,purchase,,2.50
2026-04-19T08:00:00Z,bob,click,spring-feed,
2026-04-18T14:00:00Z,cho,view,spring-feed,
