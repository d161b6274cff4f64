{"id":"066484af6354185a96cc46f30bcc1f98","title":"X","status":"proposed","recipe":{"pages":2,"pins":[{"piece":"066484af634c4804cb698031b985c9a9","page":1}],"rules":[{"type":"apart","name":"One each","firm":true,"weight":1,"pairs":"same_author","distance":"whole_issue"}]},"contents":[{"first_page":1,"last_page":1,"piece":{"id":"066484af634c4804cb698031b985c9a9","title":"Poem","author":"Ann Lee","pages":1,"facing":false,"pinned_page":1}},{"first_page":2,"last_page":2,"piece":{"id":"066484af635030e86d8f698b58a2ff7d","title":"Poem","author":"Ann  Lee","pages":1,"facing":false}}],"unmet":[]}
{"id":"066484af635fd179a3a1e19036a8064d","title":"Y","status":"proposed","recipe":{"pages":2,"pins":[{"piece":"066484af635be8347409db54b0d5b742","page":1}],"rules":[{"type":"apart","name":"One each","firm":false,"weight":1,"pairs":"same_author","distance":"whole_issue"}]},"contents":[{"first_page":1,"last_page":1,"piece":{"id":"066484af635be8347409db54b0d5b742","title":"Poem","author":"Ann Lee","pages":1,"facing":false,"pinned_page":1}},{"first_page":2,"last_page":2,"piece":{"id":"066484af635fd042fbf90ccd539a283d","title":"Poem","author":"Ann  Lee","pages":1,"facing":false}}],"unmet":[]}
{"id":"066484af636b8888103e78d8430321cf","title":"Z","status":"published","recipe":{"pages":2,"pins":[{"piece":"066484af6367a09890498412cb30188d","page":1}],"rules":[{"type":"apart","name":"One each","firm":true,"weight":1,"pairs":"same_author","distance":"whole_issue"}]},"contents":[{"first_page":1,"last_page":1,"piece":{"id":"066484af6367a09890498412cb30188d","title":"Poem","author":"Ann Lee","pages":1,"facing":false,"pinned_page":1}},{"first_page":2,"last_page":2,"piece":{"id":"066484af6367a1c43c9523dffca25d62","title":"Poem","author":"Ann  Lee","pages":1,"facing":false}}],"unmet":[]}
{"id":"066484af6377405972c5bf60d976aadb","title":"W","status":"published","recipe":{"pages":2,"pins":[{"piece":"066484af6373588d770a0ffee8b5e6ca","page":1}],"rules":[{"type":"apart","name":"One each","firm":false,"weight":1,"pairs":"same_author","distance":"whole_issue"}]},"contents":[{"first_page":1,"last_page":1,"piece":{"id":"066484af6373588d770a0ffee8b5e6ca","title":"Poem","author":"Ann Lee","pages":1,"facing":false,"pinned_page":1}},{"first_page":2,"last_page":2,"piece":{"id":"066484af637359ae9d719e3e5fee6536","title":"Poem","author":"Ann  Lee","pages":1,"facing":false}}],"unmet":[]}
