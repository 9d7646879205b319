{"doses_per_box":100,"sites":[
  {"name":"Kigali Central","kind":"store","demand":0,"interval":12,"first_week":1,"reserve":12000,"space":420},
  {"name":"Huye District","kind":"store","supplier":"Kigali Central","demand":0,"interval":4,"first_week":1,"reserve":600,"space":48},
  {"name":"Matyazo","kind":"clinic","supplier":"Huye District","demand":180,"interval":4,"first_week":2,"reserve":180,"space":13},
  {"name":"Mbazi","kind":"clinic","supplier":"Huye District","demand":140,"interval":4,"first_week":3,"reserve":140,"space":11},
  {"name":"Rango","kind":"clinic","supplier":"Huye District","demand":220,"interval":4,"first_week":3,"reserve":220,"space":15},
  {"name":"Simbi","kind":"clinic","supplier":"Huye District","demand":110,"interval":2,"first_week":1,"reserve":110,"space":7},
  {"name":"Musanze District","kind":"store","supplier":"Kigali Central","demand":0,"interval":4,"first_week":1,"reserve":600,"space":30},
  {"name":"Busogo","kind":"clinic","supplier":"Musanze District","demand":200,"interval":4,"first_week":3,"reserve":200,"space":14},
  {"name":"Kinigi","kind":"clinic","supplier":"Musanze District","demand":160,"interval":4,"first_week":4,"reserve":160,"space":12},
  {"name":"Muhoza","kind":"clinic","supplier":"Musanze District","demand":320,"interval":2,"first_week":1,"reserve":320,"space":13},
  {"name":"Shingiro","kind":"clinic","supplier":"Musanze District","demand":90,"interval":4,"first_week":2,"reserve":90,"space":8},
  {"name":"Nyagatare District","kind":"store","supplier":"Kigali Central","demand":0,"interval":4,"first_week":2,"reserve":500,"space":45},
  {"name":"Karangazi","kind":"clinic","supplier":"Nyagatare District","demand":210,"interval":4,"first_week":2,"reserve":210,"space":14},
  {"name":"Matimba","kind":"clinic","supplier":"Nyagatare District","demand":170,"interval":4,"first_week":4,"reserve":170,"space":12},
  {"name":"Rukomo","kind":"clinic","supplier":"Nyagatare District","demand":190,"interval":4,"first_week":3,"reserve":190,"space":13},
  {"name":"Rusizi District","kind":"store","supplier":"Kigali Central","demand":0,"interval":4,"first_week":3,"reserve":400,"space":30},
  {"name":"Bugarama","kind":"clinic","supplier":"Rusizi District","demand":180,"interval":4,"first_week":3,"reserve":180,"space":13},
  {"name":"Gihundwe","kind":"clinic","supplier":"Rusizi District","demand":200,"interval":2,"first_week":1,"reserve":200,"space":10},
  {"name":"Nkombo","kind":"clinic","supplier":"Rusizi District","demand":70,"interval":12,"first_week":3,"reserve":70,"space":13}
]}
