{"trip":{"club":"Amigos del Almendrón","traveler":"Marisol","max_grams":23000,"case_grams":3500,"budget":65000,"fee":6500},"wishlist":{"cars":[[0,{"owner":"Yusniel","model":"1957 Chevrolet Bel Air","paint":"turquoise","body":"sedan"}],[1,{"owner":"Caridad","model":"1956 Ford Sunliner","paint":"flamingo","body":"convertible"}],[2,{"owner":"Raúl","model":"1955 Buick Special","paint":"cherry","body":"sedan"}],[3,{"owner":"Odalys","model":"1954 Chevrolet 3100","paint":"palm","body":"pickup"}],[4,{"owner":"Lázaro","model":"1958 Plymouth Belvedere","paint":"mango","body":"convertible"}],[5,{"owner":"Raúl","model":"1953 Oldsmobile 88","paint":"cobalt","body":"sedan"}]],"parts":[[0,{"name":"Spark plugs","pack_size":24,"cents":5280,"grams":1250,"shop":"Hialeah Auto Supply"}],[1,{"name":"Ignition points","pack_size":3,"cents":2550,"grams":150,"shop":"Hialeah Auto Supply"}],[2,{"name":"Fan belts","pack_size":2,"cents":1890,"grams":360,"shop":"Hialeah Auto Supply"}],[3,{"name":"Fuel filters","pack_size":5,"cents":1275,"grams":250,"shop":"Hialeah Auto Supply"}],[4,{"name":"Sealed-beam headlamps","pack_size":4,"cents":4800,"grams":2800,"shop":"Hialeah Auto Supply"}],[5,{"name":"Alternator","pack_size":1,"cents":8900,"grams":4900,"shop":"Hialeah Auto Supply"}],[6,{"name":"Hose clamps","pack_size":10,"cents":899,"grams":200,"shop":"Hardware store"}],[7,{"name":"Brake master cylinder","pack_size":1,"cents":6450,"grams":2100,"shop":"Classic parts by mail"}],[8,{"name":"Wheel cylinder kits","pack_size":8,"cents":3600,"grams":400,"shop":"Classic parts by mail"}],[9,{"name":"Brake shoes","pack_size":4,"cents":4200,"grams":3200,"shop":"Classic parts by mail"}],[10,{"name":"Water pump","pack_size":1,"cents":9800,"grams":3900,"shop":"Classic parts by mail"}],[11,{"name":"Fuel pump","pack_size":1,"cents":5600,"grams":1100,"shop":"Classic parts by mail"}],[12,{"name":"Clutch kit","pack_size":1,"cents":16500,"grams":8200,"shop":"Classic parts by mail"}],[13,{"name":"Carburetor rebuild kit","pack_size":1,"cents":4450,"grams":300,"shop":"Classic parts by mail"}]],"repairs":[[0,{"car":0,"title":"Rebuild the brakes","urgency":"off_road","needs":[[7,1],[8,4]]}],[1,{"car":0,"title":"Tune-up","urgency":"can_wait","needs":[[0,6],[1,1]]}],[2,{"car":1,"title":"Stop the overheating","urgency":"soon","needs":[[10,1],[2,1],[6,4]]}],[3,{"car":1,"title":"New headlamps","urgency":"can_wait","needs":[[4,2]]}],[4,{"car":2,"title":"Fix the fuel supply","urgency":"off_road","needs":[[11,1],[3,2],[6,4]]}],[5,{"car":2,"title":"Cure the misfire","urgency":"soon","needs":[[0,8],[1,1]]}],[6,{"car":3,"title":"Replace the clutch","urgency":"off_road","needs":[[12,1]]}],[7,{"car":3,"title":"Left headlamp","urgency":"soon","needs":[[4,1]]}],[8,{"car":4,"title":"Charge the battery","urgency":"soon","needs":[[5,1],[2,1]]}],[9,{"car":4,"title":"Smooth the idle","urgency":"can_wait","needs":[[13,1],[3,1],[0,8]]}],[10,{"car":5,"title":"Reline the front brakes","urgency":"soon","needs":[[9,4],[8,2]]}],[11,{"car":5,"title":"Yearly service","urgency":"can_wait","needs":[[0,8],[3,1],[6,8]]}]]},"packs":[[0,1],[1,1],[2,1],[3,0],[4,0],[5,0],[6,1],[7,1],[8,1],[9,0],[10,1],[11,0],[12,0],[13,0]],"complete":[0,1,2,5]}
