{"id":"066483358ee6f8f56be50d2e2cfc2935","title":"Spring","status":"published","recipe":{"pages":10,"pins":[{"piece":"066483358ee310881cd7d3e5a6df4867","page":1},{"piece":"066483358ee31280185242f8981f2c90","page":8}],"rules":[{"type":"quota","name":"A crowd","firm":false,"weight":1,"of":{"fields":{}},"unit":"pieces","at_least":5,"at_most":1000},{"type":"apart","name":"Voices","firm":false,"weight":1,"pairs":"same_author","distance":{"pieces_between":5}},{"type":"quota","name":"Three","firm":true,"weight":1,"of":{"fields":{}},"unit":"pieces","at_least":3,"at_most":1000}]},"contents":[{"first_page":1,"last_page":2,"piece":{"id":"066483358ee310881cd7d3e5a6df4867","title":"Tale","author":"Bo","pages":2,"facing":false,"pinned_page":1}},{"first_page":3,"last_page":3,"piece":null},{"first_page":4,"last_page":5,"piece":{"id":"066483358ee31145a3c1db3047a50f87","title":"Tide","author":"Bo","pages":2,"facing":true}},{"first_page":6,"last_page":7,"piece":null},{"first_page":8,"last_page":8,"piece":{"id":"066483358ee31280185242f8981f2c90","title":"Note","author":"Cy","pages":1,"facing":false,"pinned_page":8}},{"first_page":9,"last_page":10,"piece":null}],"unmet":[{"rule":0,"name":"A crowd","firm":false,"misses":2,"found":3,"too_close":[]},{"rule":1,"name":"Voices","firm":false,"misses":1,"too_close":[["066483358ee310881cd7d3e5a6df4867","066483358ee31145a3c1db3047a50f87"]]}]}