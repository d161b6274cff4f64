{"id":"066484af609110915664e0b456863690","title":"X","status":"proposed","recipe":{"pages":2,"pins":[{"piece":"066484af608d29e2d3d3f88a604f01a6","page":1}],"rules":[{"type":"apart","name":"One each","firm":true,"weight":1,"pairs":"same_author","distance":"whole_issue"}]},"contents":[{"first_page":1,"last_page":1,"piece":{"id":"066484af608d29e2d3d3f88a604f01a6","title":"Poem","author":"Ann Lee","pages":1,"facing":false,"pinned_page":1}},{"first_page":2,"last_page":2,"piece":{"id":"066484af608d2a2434f8da50670643a4","title":"Poem","author":"Ann  Lee","pages":1,"facing":false}}],"unmet":[]}
{"id":"066484af6098e192c8903502f80a6d32","title":"Y","status":"proposed","recipe":{"pages":2,"pins":[{"piece":"066484af6094f8f11fc76f35df306799","page":1}],"rules":[{"type":"apart","name":"One each","firm":false,"weight":1,"pairs":"same_author","distance":"whole_issue"}]},"contents":[{"first_page":1,"last_page":1,"piece":{"id":"066484af6094f8f11fc76f35df306799","title":"Poem","author":"Ann Lee","pages":1,"facing":false,"pinned_page":1}},{"first_page":2,"last_page":2,"piece":{"id":"066484af6098e025052595541c2162da","title":"Poem","author":"Ann  Lee","pages":1,"facing":false}}],"unmet":[]}
{"id":"066484af60a498151849e4b64888688c","title":"Z","status":"published","recipe":{"pages":2,"pins":[{"piece":"066484af60a0b005d838f5b64ea458fc","page":1}],"rules":[{"type":"apart","name":"One each","firm":true,"weight":1,"pairs":"same_author","distance":"whole_issue"}]},"contents":[{"first_page":1,"last_page":1,"piece":{"id":"066484af60a0b005d838f5b64ea458fc","title":"Poem","author":"Ann Lee","pages":1,"facing":false,"pinned_page":1}},{"first_page":2,"last_page":2,"piece":{"id":"066484af60a0b1711417e885cf6c873f","title":"Poem","author":"Ann  Lee","pages":1,"facing":false}}],"unmet":[]}
{"id":"066484af60ac6924dd408341632d8c93","title":"W","status":"published","recipe":{"pages":2,"pins":[{"piece":"066484af60a880faab01bbd098b1a958","page":1}],"rules":[{"type":"apart","name":"One each","firm":false,"weight":1,"pairs":"same_author","distance":"whole_issue"}]},"contents":[{"first_page":1,"last_page":1,"piece":{"id":"066484af60a880faab01bbd098b1a958","title":"Poem","author":"Ann Lee","pages":1,"facing":false,"pinned_page":1}},{"first_page":2,"last_page":2,"piece":{"id":"066484af60ac68815675d4fe408f123a","title":"Poem","author":"Ann  Lee","pages":1,"facing":false}}],"unmet":[]}
