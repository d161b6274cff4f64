{"id":"066485d0f8c4401a154068a8126bc325","title":"Autumn","status":"draft","recipe":{"pages":4,"pins":[{"piece":"066485d0f8b88888a636f1e14d621e39","page":1}],"rules":[{"type":"apart","name":"One each","firm":false,"weight":1,"pairs":"same_author","distance":"whole_issue"}]}}
{"id":"066485d0f8c441b28b73e46499615798","title":"Summer","status":"proposed","recipe":{"pages":4,"pins":[{"piece":"066485d0f8bc709d0733f58cb55a987c","page":1},{"piece":"066485d0f8bc71800cb044a659041087"}],"rules":[{"type":"apart","name":"One each","firm":false,"weight":1,"pairs":"same_author","distance":"whole_issue"}]},"contents":[{"first_page":1,"last_page":1,"piece":{"id":"066485d0f8bc709d0733f58cb55a987c","title":"Ode","author":"Bo","pages":1,"facing":false,"pinned_page":1}},{"first_page":2,"last_page":3,"piece":{"id":"066485d0f8bc71800cb044a659041087","title":"Tide","author":"Bo","pages":2,"facing":true}},{"first_page":4,"last_page":4,"piece":null}],"unmet":[{"rule":0,"name":"One each","firm":false,"misses":1,"too_close":[["066485d0f8bc709d0733f58cb55a987c","066485d0f8bc71800cb044a659041087"]]}],"version":"5faf731bfa889c9f1e631415355a58310473529b6f985f8f0e41305f11b434ea"}
{"id":"066485d0f8c828d16aed9b00c2e508ac","title":"Spring","status":"published","recipe":{"pages":4,"pins":[{"piece":"066485d0f8c058770c967898537a61f7","page":4},{"piece":"066485d0f8c05945743eeb1d00762452"}],"rules":[{"type":"apart","name":"One each","firm":false,"weight":1,"pairs":"same_author","distance":"whole_issue"}]},"contents":[{"first_page":1,"last_page":1,"piece":null},{"first_page":2,"last_page":3,"piece":{"id":"066485d0f8c05945743eeb1d00762452","title":"Ferry","author":"Cy","pages":2,"facing":true}},{"first_page":4,"last_page":4,"piece":{"id":"066485d0f8c058770c967898537a61f7","title":"Note","author":"Cy","pages":1,"facing":false,"pinned_page":4}}],"unmet":[{"rule":0,"name":"One each","firm":false,"misses":1,"too_close":[["066485d0f8c05945743eeb1d00762452","066485d0f8c058770c967898537a61f7"]]}]}
