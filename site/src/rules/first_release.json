{"trip":{"club":"Club","traveler":"Eva","max_grams":10000,"case_grams":1000,"budget":20000,"fee":2000},"wishlist":{"cars":[[1,{"owner":"Ana","model":"Car","paint":"cherry","body":"sedan"}],[2,{"owner":"Raúl","model":"Car","paint":"cherry","body":"sedan"}]],"parts":[[1,{"name":"Plugs","pack_size":10,"cents":3000,"grams":500,"shop":""}],[2,{"name":"Pump","pack_size":1,"cents":5000,"grams":2000,"shop":""}]],"repairs":[[1,{"car":1,"title":"Repair","urgency":"can_wait","needs":[[1,6]]}],[2,{"car":2,"title":"Repair","urgency":"soon","needs":[[1,8]]}],[3,{"car":2,"title":"Repair","urgency":"off_road","needs":[[1,2],[2,1]]}]]},"packs":[[1,1],[2,0]],"complete":[1]}
