{"game":{"seed":4,"school":{"children":[{"nature":{"name":"Uma","look":29056,"talent":6,"base_allowance":20},"grade":2,"zeal":2,"purse":44,"seen":{"counts":[39,10,0,0,0,0,0,0,0,0]},"defeats":[0,0,0,0,0,0,0,0,0,0,0,0,0,0,0,0,0,0,0,0,0,0,0,0,0,0,0,0,0,0,0,0,0,0,0,0,0,0,0,0,0,0,0,0,0,0,0,0,0,0,0,0,0,0,0,0,0,0,0,0],"wins":0,"losses":0},{"nature":{"name":"Pablo","look":2324,"talent":23,"base_allowance":12},"grade":3,"zeal":0,"purse":32,"seen":{"counts":[55,13,0,0,0,0,0,0,0,0]},"defeats":[0,0,0,0,0,0,0,0,0,0,0,0,0,0,0,0,0,0,0,0,0,0,0,0,0,0,0,0,0,0,0,0,0,0,0,0,0,0,0,0,0,0,0,0,0,0,0,0,0,0,0,0,0,0,0,0,0,0,0,0],"wins":0,"losses":0},{"nature":{"name":"Nadia","look":48759,"talent":24,"base_allowance":12},"grade":4,"zeal":68,"purse":18,"seen":{"counts":[73,35,0,0,0,0,0,0,0,4]},"defeats":[0,0,0,0,0,0,0,0,0,0,0,0,0,0,0,0,0,0,0,0,0,0,0,0,0,0,2,0,0,0,0,0,0,0,0,0,0,0,0,0,0,0,0,0,0,0,0,0,0,0,0,0,0,0,0,0,0,0,0,0],"wins":5,"losses":4},{"nature":{"name":"Amara","look":33333,"talent":7,"base_allowance":14},"grade":5,"zeal":70,"purse":26,"seen":{"counts":[98,15,0,0,0,0,0,0,0,4]},"defeats":[0,0,0,0,0,0,0,0,0,0,0,0,0,0,0,0,0,0,0,0,0,0,0,0,0,0,0,0,0,0,0,0,0,0,0,0,0,0,0,2,0,0,0,0,0,0,0,0,0,0,0,0,0,0,0,0,0,0,0,0],"wins":4,"losses":5},{"nature":{"name":"Bea","look":44459,"talent":39,"base_allowance":16},"grade":6,"zeal":51,"purse":52,"seen":{"counts":[137,33,0,0,0,0,0,0,0,1]},"defeats":[0,0,0,0,0,0,0,0,0,0,0,0,0,0,0,0,0,0,0,0,0,0,0,0,0,0,0,0,0,0,0,0,0,0,0,0,0,0,0,0,0,0,0,0,0,0,0,0,0,0,0,0,0,0,0,0,0,0,0,0],"wins":7,"losses":2},{"nature":{"name":"Lou","look":49644,"talent":4,"base_allowance":11},"grade":1,"zeal":6,"purse":0,"seen":{"counts":[33,22,0,0,0,0,0,0,0,0]},"defeats":[0,0,0,0,0,0,0,0,0,0,0,0,0,0,0,0,0,0,0,0,0,0,0,0,0,0,0,0,0,0,0,0,0,0,0,0,0,0,0,0,0,0,0,0,0,0,0,0,0,0,0,0,0,0,0,0,0,0,0,0],"wins":0,"losses":0},{"nature":{"name":"Vic","look":21541,"talent":56,"base_allowance":13},"grade":2,"zeal":52,"purse":18,"seen":{"counts":[133,34,0,0,0,0,0,0,0,0]},"defeats":[0,0,0,0,0,0,0,0,0,0,0,0,0,0,0,0,0,0,0,0,0,0,0,0,1,0,0,0,0,0,0,0,0,0,0,0,0,0,0,0,0,0,0,0,0,0,0,0,0,0,0,0,0,0,0,0,0,0,0,0],"wins":7,"losses":2},{"nature":{"name":"Mabel","look":7705,"talent":39,"base_allowance":18},"grade":3,"zeal":61,"purse":26,"seen":{"counts":[89,36,0,0,0,0,0,0,0,0]},"defeats":[0,0,0,0,0,0,0,0,0,0,0,0,0,0,0,0,0,0,0,0,0,0,0,0,0,0,0,0,0,0,0,0,0,0,0,0,0,0,0,0,0,0,0,0,0,0,0,0,0,0,0,0,0,0,0,0,0,0,0,0],"wins":4,"losses":5},{"nature":{"name":"Asha","look":54518,"talent":81,"base_allowance":11},"grade":4,"zeal":73,"purse":22,"seen":{"counts":[112,60,0,0,0,0,0,0,0,3]},"defeats":[0,0,0,0,0,0,0,0,0,0,0,0,0,0,0,0,0,0,0,0,0,0,0,0,0,0,0,0,0,0,0,0,0,0,0,0,0,0,0,0,0,0,0,0,0,0,0,0,0,0,0,0,0,0,0,0,0,0,0,0],"wins":8,"losses":1},{"nature":{"name":"Lars","look":50217,"talent":2,"base_allowance":12},"grade":5,"zeal":22,"purse":40,"seen":{"counts":[57,24,0,0,0,0,0,0,0,0]},"defeats":[0,0,0,0,0,0,0,0,0,0,0,0,0,0,0,0,0,0,0,0,0,0,0,0,0,0,0,0,0,0,0,0,0,0,0,0,0,0,0,0,0,0,0,0,0,0,0,0,0,0,0,0,0,0,0,0,0,0,0,0],"wins":0,"losses":0},{"nature":{"name":"Alfie","look":41057,"talent":31,"base_allowance":8},"grade":6,"zeal":31,"purse":36,"seen":{"counts":[57,22,0,0,0,0,0,0,0,0]},"defeats":[0,0,0,0,0,0,0,0,0,0,0,0,0,0,0,0,0,0,0,0,0,0,0,0,0,0,0,0,0,0,0,0,0,0,0,0,0,0,0,0,0,0,0,0,0,0,0,0,0,0,0,0,0,0,0,0,0,0,0,0],"wins":0,"losses":0},{"nature":{"name":"Otto","look":33896,"talent":1,"base_allowance":14},"grade":1,"zeal":28,"purse":0,"seen":{"counts":[18,10,0,0,0,0,0,0,0,0]},"defeats":[0,0,0,0,0,0,0,0,0,0,0,0,0,0,0,0,0,0,0,0,0,0,0,0,0,0,0,0,0,0,0,0,0,0,0,0,0,0,0,0,0,0,0,0,0,0,0,0,0,0,0,0,0,0,0,0,0,0,0,0],"wins":0,"losses":0},{"nature":{"name":"Ezra","look":43569,"talent":54,"base_allowance":13},"grade":2,"zeal":51,"purse":30,"seen":{"counts":[86,32,0,0,0,0,0,0,0,0]},"defeats":[0,0,0,0,0,0,2,0,0,0,0,0,0,0,0,0,0,0,0,0,0,0,0,0,0,0,0,0,0,0,0,0,0,0,0,0,0,0,0,0,0,0,0,0,0,0,0,0,0,0,0,0,0,0,0,0,0,0,0,0],"wins":5,"losses":3},{"nature":{"name":"Noor","look":1817,"talent":12,"base_allowance":10},"grade":3,"zeal":17,"purse":28,"seen":{"counts":[54,13,0,0,0,0,0,0,0,0]},"defeats":[0,0,0,0,0,0,0,0,0,0,0,0,0,0,0,0,0,0,0,0,0,0,0,0,0,0,0,0,0,0,0,0,0,0,0,0,0,0,0,0,0,0,0,0,0,0,0,0,0,0,0,0,0,0,0,0,0,0,0,0],"wins":0,"losses":0},{"nature":{"name":"Cleo","look":36289,"talent":88,"base_allowance":13},"grade":4,"zeal":5,"purse":38,"seen":{"counts":[42,14,0,0,0,0,0,0,0,0]},"defeats":[0,0,0,0,0,0,0,0,0,0,0,0,0,0,0,0,0,0,0,0,0,0,0,0,0,0,0,0,0,0,0,0,0,0,0,0,0,0,0,0,0,0,0,0,0,0,0,0,0,0,0,0,0,0,0,0,0,0,0,0],"wins":0,"losses":0},{"nature":{"name":"Hank","look":61465,"talent":9,"base_allowance":8},"grade":5,"zeal":6,"purse":32,"seen":{"counts":[59,22,0,0,0,0,0,0,0,0]},"defeats":[0,0,0,0,0,0,0,0,0,0,0,0,0,0,0,0,0,0,0,0,0,0,0,0,0,0,0,0,0,0,0,0,0,0,0,0,0,0,0,0,0,0,0,0,0,0,0,0,0,0,0,0,0,0,0,0,0,0,0,0],"wins":0,"losses":0},{"nature":{"name":"Maya","look":52669,"talent":17,"base_allowance":14},"grade":6,"zeal":21,"purse":48,"seen":{"counts":[60,13,0,0,0,0,0,0,0,0]},"defeats":[0,0,0,0,0,0,0,0,0,0,0,0,0,0,0,0,0,0,0,0,0,0,0,0,0,0,0,0,0,0,0,0,0,0,0,0,0,0,0,0,0,0,0,0,0,0,0,0,0,0,0,0,0,0,0,0,0,0,0,0],"wins":0,"losses":0},{"nature":{"name":"Dot","look":23481,"talent":0,"base_allowance":10},"grade":1,"zeal":27,"purse":0,"seen":{"counts":[14,7,0,0,0,0,0,0,0,1]},"defeats":[0,0,0,0,0,0,0,0,0,0,0,0,0,0,0,0,0,0,0,0,0,0,0,0,0,0,0,0,0,0,0,0,0,0,0,0,0,0,0,0,0,0,0,0,0,0,0,0,0,0,0,0,0,0,0,0,0,0,0,0],"wins":0,"losses":0},{"nature":{"name":"Juno","look":20615,"talent":0,"base_allowance":10},"grade":2,"zeal":22,"purse":24,"seen":{"counts":[50,17,0,0,0,0,0,0,0,0]},"defeats":[0,0,0,0,0,0,0,0,0,0,0,0,0,0,0,0,0,0,0,0,0,0,0,0,0,0,0,0,0,0,0,0,0,0,0,0,0,0,0,0,0,0,0,0,0,0,0,0,0,0,0,0,0,0,0,0,0,0,0,0],"wins":0,"losses":0},{"nature":{"name":"Opal","look":18928,"talent":1,"base_allowance":10},"grade":3,"zeal":23,"purse":28,"seen":{"counts":[59,10,0,0,0,0,0,0,0,0]},"defeats":[0,0,0,0,0,0,0,0,0,0,0,0,0,0,0,0,0,0,0,0,0,0,0,0,0,0,0,0,0,0,0,0,0,0,0,0,0,0,0,0,0,0,0,0,0,0,0,0,0,0,0,0,0,0,0,0,0,0,0,0],"wins":0,"losses":0},{"nature":{"name":"Tess","look":4584,"talent":0,"base_allowance":18},"grade":4,"zeal":0,"purse":24,"seen":{"counts":[60,35,0,0,0,0,0,0,0,1]},"defeats":[0,0,0,0,0,0,0,0,1,0,0,0,0,0,0,0,0,0,0,0,0,0,0,0,0,0,1,0,0,0,0,0,0,0,0,0,0,0,1,0,0,0,0,0,0,0,0,0,0,0,0,0,0,0,0,0,0,0,0,0],"wins":1,"losses":7},{"nature":{"name":"Pip","look":6542,"talent":2,"base_allowance":20},"grade":5,"zeal":0,"purse":6,"seen":{"counts":[85,26,0,0,0,0,0,0,0,3]},"defeats":[0,0,0,2,0,0,0,0,0,0,0,0,0,0,0,0,0,0,0,0,0,0,0,0,0,0,0,0,0,0,0,0,0,0,0,0,0,0,0,0,0,0,0,0,0,0,0,0,0,0,0,0,0,0,0,0,0,0,0,0],"wins":1,"losses":7},{"nature":{"name":"Leila","look":51591,"talent":73,"base_allowance":19},"grade":6,"zeal":16,"purse":58,"seen":{"counts":[55,17,0,0,0,0,0,0,0,0]},"defeats":[0,0,0,0,0,0,0,0,0,0,0,0,0,0,0,0,0,0,0,0,0,0,0,0,0,0,0,0,0,0,0,0,0,0,0,0,0,0,0,0,0,0,0,0,0,0,0,0,0,0,0,0,0,0,0,0,0,0,0,0],"wins":0,"losses":0},{"nature":{"name":"Chen","look":7632,"talent":33,"base_allowance":10},"grade":1,"zeal":31,"purse":0,"seen":{"counts":[27,10,0,0,0,0,0,0,0,0]},"defeats":[0,0,0,0,0,0,0,0,0,0,0,0,0,0,0,0,0,0,0,0,0,0,0,0,0,0,0,0,0,0,0,0,0,0,0,0,0,0,0,0,0,0,0,0,0,0,0,0,0,0,0,0,0,0,0,0,0,0,0,0],"wins":0,"losses":0},{"nature":{"name":"Milo","look":19306,"talent":70,"base_allowance":8},"grade":2,"zeal":77,"purse":14,"seen":{"counts":[97,56,0,0,0,0,0,0,0,0]},"defeats":[0,0,0,0,0,0,0,0,0,0,0,0,0,0,0,0,0,0,0,0,0,0,0,0,0,0,0,0,0,0,0,0,0,0,0,0,0,0,0,0,0,0,0,0,0,0,0,0,0,0,0,0,0,0,0,0,0,0,0,0],"wins":7,"losses":2},{"nature":{"name":"Vera","look":3847,"talent":16,"base_allowance":10},"grade":3,"zeal":43,"purse":16,"seen":{"counts":[87,20,0,0,0,0,0,0,0,0]},"defeats":[0,0,0,0,0,0,0,0,0,0,0,0,0,0,0,0,0,0,0,0,0,0,0,0,0,0,0,0,0,0,0,0,0,0,0,0,0,0,0,0,0,0,0,0,0,0,0,0,0,1,0,0,0,0,0,0,0,0,0,0],"wins":4,"losses":5},{"nature":{"name":"Tilly","look":38981,"talent":60,"base_allowance":16},"grade":4,"zeal":82,"purse":1,"seen":{"counts":[125,51,0,0,0,0,0,0,0,6]},"defeats":[0,0,0,0,0,0,0,0,0,0,0,0,0,0,0,0,0,0,0,0,0,0,0,0,0,0,0,0,0,0,0,0,0,0,0,0,0,0,0,0,0,0,0,0,0,0,0,0,0,0,0,0,0,0,0,0,0,0,0,0],"wins":8,"losses":1},{"nature":{"name":"Arlo","look":45473,"talent":32,"base_allowance":20},"grade":5,"zeal":0,"purse":56,"seen":{"counts":[54,12,0,0,0,0,0,0,0,0]},"defeats":[0,0,0,0,0,0,0,0,0,0,0,0,0,0,0,0,0,0,0,0,0,0,0,0,0,0,0,0,0,0,0,0,0,0,0,0,0,0,0,0,0,0,0,0,0,0,0,0,0,0,0,0,0,0,0,0,0,0,0,0],"wins":0,"losses":0},{"nature":{"name":"Tam","look":45314,"talent":81,"base_allowance":8},"grade":6,"zeal":67,"purse":18,"seen":{"counts":[96,42,0,0,0,0,0,0,0,0]},"defeats":[0,0,0,0,0,0,0,0,0,0,0,0,0,0,0,0,0,0,0,0,0,0,0,0,0,0,0,0,0,0,0,0,0,0,0,0,0,0,0,0,0,0,0,0,0,0,0,0,0,0,0,0,0,0,0,0,0,0,0,0],"wins":8,"losses":1},{"nature":{"name":"Dolly","look":54171,"talent":94,"base_allowance":17},"grade":1,"zeal":23,"purse":0,"seen":{"counts":[28,9,0,0,0,0,0,0,0,0]},"defeats":[0,0,0,0,0,0,0,0,0,0,0,0,0,0,0,0,0,0,0,0,0,0,0,0,0,0,0,0,0,0,0,0,0,0,0,0,0,0,0,0,0,0,0,0,0,0,0,0,0,0,0,0,0,0,0,0,0,0,0,0],"wins":0,"losses":0},{"nature":{"name":"Lena","look":8297,"talent":0,"base_allowance":14},"grade":2,"zeal":23,"purse":32,"seen":{"counts":[44,16,0,0,0,0,0,0,0,0]},"defeats":[0,0,0,0,0,0,0,0,0,0,0,0,0,0,0,0,0,0,0,0,0,0,0,0,0,0,0,0,0,0,0,0,0,0,0,0,0,0,0,0,0,0,0,0,0,0,0,0,0,0,0,0,0,0,0,0,0,0,0,0],"wins":0,"losses":0},{"nature":{"name":"Ned","look":64983,"talent":1,"base_allowance":11},"grade":3,"zeal":0,"purse":30,"seen":{"counts":[62,18,0,0,0,0,0,0,0,0]},"defeats":[0,0,0,0,0,0,0,0,0,0,0,0,0,0,0,0,0,0,0,0,0,0,0,0,0,0,0,0,0,0,0,0,0,0,0,0,0,0,0,0,0,0,0,0,0,0,0,0,0,0,0,0,0,0,0,0,0,0,0,0],"wins":0,"losses":0},{"nature":{"name":"Kit","look":38640,"talent":0,"base_allowance":20},"grade":4,"zeal":0,"purse":27,"seen":{"counts":[39,22,0,0,0,0,0,0,0,0]},"defeats":[0,0,0,0,0,0,0,0,0,0,0,0,0,0,0,0,0,0,0,0,0,0,0,0,0,0,0,0,0,0,0,0,0,0,0,0,0,0,1,0,0,0,0,0,0,0,0,0,0,0,0,0,0,0,0,0,0,0,0,0],"wins":0,"losses":5},{"nature":{"name":"Nico","look":24214,"talent":60,"base_allowance":18},"grade":5,"zeal":0,"purse":52,"seen":{"counts":[60,17,0,0,0,0,0,0,0,0]},"defeats":[0,0,0,0,0,0,0,0,0,0,0,0,0,0,0,0,0,0,0,0,0,0,0,0,0,0,0,0,0,0,0,0,0,0,0,0,0,0,0,0,0,0,0,0,0,0,0,0,0,0,0,0,0,0,0,0,0,0,0,0],"wins":0,"losses":0},{"nature":{"name":"Fern","look":51876,"talent":36,"base_allowance":20},"grade":6,"zeal":4,"purse":60,"seen":{"counts":[38,10,0,0,0,0,0,0,0,0]},"defeats":[0,0,0,0,0,0,0,0,0,0,0,0,0,0,0,0,0,0,0,0,0,0,0,0,0,0,0,0,0,0,0,0,0,0,0,0,0,0,0,0,0,0,0,0,0,0,0,0,0,0,0,0,0,0,0,0,0,0,0,0],"wins":0,"losses":0},{"nature":{"name":"Priya","look":39796,"talent":3,"base_allowance":17},"grade":1,"zeal":17,"purse":0,"seen":{"counts":[19,8,0,0,0,0,0,0,0,1]},"defeats":[0,0,0,0,0,0,0,0,0,0,0,0,0,0,0,0,0,0,0,0,0,0,0,0,0,0,0,0,0,0,0,0,0,0,0,0,0,0,0,0,0,0,0,0,0,0,0,0,0,0,0,0,0,0,0,0,0,0,0,0],"wins":0,"losses":0},{"nature":{"name":"Eli","look":15802,"talent":1,"base_allowance":11},"grade":2,"zeal":0,"purse":14,"seen":{"counts":[64,28,0,0,0,0,0,0,0,0]},"defeats":[0,0,0,0,0,0,0,0,0,0,0,0,0,0,0,0,0,0,0,0,0,0,0,0,2,0,0,0,0,0,0,0,0,0,0,0,0,0,0,0,0,0,0,0,0,0,0,0,0,0,0,0,0,0,0,0,0,0,0,0],"wins":1,"losses":6},{"nature":{"name":"Hana","look":23458,"talent":29,"base_allowance":15},"grade":3,"zeal":75,"purse":20,"seen":{"counts":[120,39,0,0,0,0,0,0,0,0]},"defeats":[0,0,0,0,0,0,0,1,0,0,0,0,0,0,0,0,0,0,0,0,0,0,0,0,0,0,0,0,0,0,0,0,0,0,0,0,0,0,0,0,0,0,0,0,0,0,0,0,0,0,0,0,0,0,0,0,0,0,0,0],"wins":6,"losses":3},{"nature":{"name":"Nell","look":32026,"talent":36,"base_allowance":12},"grade":4,"zeal":52,"purse":18,"seen":{"counts":[78,45,0,0,0,0,0,0,0,2]},"defeats":[0,0,0,0,0,0,0,0,1,0,0,0,0,0,0,0,0,0,0,0,0,0,0,0,0,0,1,0,0,0,0,0,0,0,0,0,0,0,0,0,0,0,0,0,0,0,0,0,0,0,0,0,0,0,0,0,0,0,0,0],"wins":4,"losses":5},{"nature":{"name":"Josie","look":11832,"talent":62,"base_allowance":16},"grade":5,"zeal":59,"purse":24,"seen":{"counts":[120,28,0,0,0,0,0,0,0,0]},"defeats":[0,0,0,0,0,0,0,0,0,0,0,0,0,0,0,0,0,0,0,0,0,0,0,0,0,0,0,0,0,0,0,0,0,0,0,0,0,0,0,0,0,0,0,0,0,0,0,0,0,0,0,0,0,0,0,0,0,0,0,0],"wins":5,"losses":2},{"nature":{"name":"Odie","look":63711,"talent":4,"base_allowance":8},"grade":6,"zeal":56,"purse":18,"seen":{"counts":[89,38,0,0,0,0,0,0,0,2]},"defeats":[0,0,0,0,0,0,0,0,0,0,0,0,0,0,0,0,0,0,0,0,0,0,0,0,0,0,0,0,1,0,0,0,0,0,0,0,0,0,0,0,0,0,0,0,0,0,0,0,0,0,0,0,0,0,0,0,0,0,0,0],"wins":5,"losses":4},{"nature":{"name":"Edie","look":28394,"talent":23,"base_allowance":10},"grade":1,"zeal":30,"purse":0,"seen":{"counts":[32,22,0,0,0,0,0,0,0,3]},"defeats":[0,0,0,0,0,0,0,0,0,0,0,0,0,0,0,0,0,0,0,0,0,0,0,0,0,0,0,0,0,0,0,0,0,0,0,0,0,0,0,0,0,0,0,0,0,0,0,0,0,0,0,0,0,0,0,0,0,0,0,0],"wins":0,"losses":0},{"nature":{"name":"Yara","look":40454,"talent":39,"base_allowance":18},"grade":2,"zeal":19,"purse":40,"seen":{"counts":[51,20,0,0,0,0,0,0,0,2]},"defeats":[0,0,0,0,0,0,0,0,0,0,0,0,0,0,0,0,0,0,0,0,0,0,0,0,0,0,0,0,0,0,0,0,0,0,0,0,0,0,0,0,0,0,0,0,0,0,0,0,0,0,0,0,0,0,0,0,0,0,0,0],"wins":0,"losses":0},{"nature":{"name":"Ida","look":25862,"talent":32,"base_allowance":18},"grade":3,"zeal":47,"purse":26,"seen":{"counts":[99,39,0,0,0,0,0,0,0,0]},"defeats":[0,0,0,0,0,0,0,0,0,0,0,0,0,0,0,0,0,0,0,0,0,0,0,0,0,0,0,0,0,0,0,0,0,0,0,0,0,0,0,0,0,0,0,0,0,0,0,0,0,0,0,0,0,0,0,0,0,0,0,0],"wins":4,"losses":5},{"nature":{"name":"Ivy","look":11803,"talent":47,"base_allowance":15},"grade":4,"zeal":17,"purse":42,"seen":{"counts":[47,19,0,0,0,0,0,0,0,3]},"defeats":[0,0,0,0,0,0,0,0,0,0,0,0,0,0,0,0,0,0,0,0,0,0,0,0,0,0,0,0,0,0,0,0,0,0,0,0,0,0,0,0,0,0,0,0,0,0,0,0,0,0,0,0,0,0,0,0,0,0,0,0],"wins":0,"losses":0},{"nature":{"name":"Quinn","look":13400,"talent":32,"base_allowance":20},"grade":5,"zeal":1,"purse":56,"seen":{"counts":[75,29,0,0,0,0,0,0,0,3]},"defeats":[0,0,0,0,0,0,0,0,0,0,0,0,0,0,0,0,0,0,0,0,0,0,0,0,0,0,0,0,0,0,0,0,0,0,0,0,0,0,0,0,0,0,0,0,0,0,0,0,0,0,0,0,0,0,0,0,0,0,0,0],"wins":0,"losses":0},{"nature":{"name":"Benny","look":44213,"talent":3,"base_allowance":11},"grade":6,"zeal":0,"purse":24,"seen":{"counts":[82,33,0,0,0,0,0,0,0,1]},"defeats":[0,0,0,0,0,0,0,0,0,0,0,0,0,0,0,0,0,0,0,0,0,0,0,0,0,0,0,0,0,0,0,0,0,0,0,0,0,0,0,0,1,0,0,0,0,0,0,0,0,0,0,0,0,0,0,0,0,0,0,0],"wins":2,"losses":7},{"nature":{"name":"Kofi","look":8176,"talent":67,"base_allowance":16},"grade":1,"zeal":13,"purse":0,"seen":{"counts":[23,16,0,0,0,0,0,0,0,1]},"defeats":[0,0,0,0,0,0,0,0,0,0,0,0,0,0,0,0,0,0,0,0,0,0,0,0,0,0,0,0,0,0,0,0,0,0,0,0,0,0,0,0,0,0,0,0,0,0,0,0,0,0,0,0,0,0,0,0,0,0,0,0],"wins":0,"losses":0},{"nature":{"name":"Ada","look":2256,"talent":1,"base_allowance":12},"grade":2,"zeal":10,"purse":28,"seen":{"counts":[54,15,0,0,0,0,0,0,0,0]},"defeats":[0,0,0,0,0,0,0,0,0,0,0,0,0,0,0,0,0,0,0,0,0,0,0,0,0,0,0,0,0,0,0,0,0,0,0,0,0,0,0,0,0,0,0,0,0,0,0,0,0,0,0,0,0,0,0,0,0,0,0,0],"wins":0,"losses":0},{"nature":{"name":"Mei","look":25095,"talent":39,"base_allowance":13},"grade":3,"zeal":56,"purse":22,"seen":{"counts":[93,23,0,0,0,0,0,0,0,1]},"defeats":[0,0,0,0,0,0,0,0,0,0,0,0,0,0,0,0,0,0,0,0,0,0,0,0,0,1,0,0,0,0,0,0,0,0,0,0,0,2,0,0,0,0,0,0,0,0,0,0,0,0,0,0,0,0,0,0,0,0,0,0],"wins":3,"losses":6},{"nature":{"name":"Suki","look":27456,"talent":4,"base_allowance":20},"grade":4,"zeal":17,"purse":52,"seen":{"counts":[41,17,0,0,0,0,0,0,0,0]},"defeats":[0,0,0,0,0,0,0,0,0,0,0,0,0,0,0,0,0,0,0,0,0,0,0,0,0,0,0,0,0,0,0,0,0,0,0,0,0,0,0,0,0,0,0,0,0,0,0,0,0,0,0,0,0,0,0,0,0,0,0,0],"wins":0,"losses":0},{"nature":{"name":"Remy","look":2368,"talent":86,"base_allowance":17},"grade":5,"zeal":3,"purse":50,"seen":{"counts":[47,12,0,0,0,0,0,0,0,0]},"defeats":[0,0,0,0,0,0,0,0,0,0,0,0,0,0,0,0,0,0,0,0,0,0,0,0,0,0,0,0,0,0,0,0,0,0,0,0,0,0,0,0,0,0,0,0,0,0,0,0,0,0,0,0,0,0,0,0,0,0,0,0],"wins":0,"losses":0},{"nature":{"name":"Walt","look":17328,"talent":0,"base_allowance":14},"grade":6,"zeal":0,"purse":48,"seen":{"counts":[66,16,0,0,0,0,0,0,0,0]},"defeats":[0,0,0,0,0,0,0,0,0,0,0,0,0,0,0,0,0,0,0,0,0,0,0,0,0,0,0,0,0,0,0,0,0,0,0,0,0,0,0,0,0,0,0,0,0,0,0,0,0,0,0,0,0,0,0,0,0,0,0,0],"wins":0,"losses":4},{"nature":{"name":"Leo","look":35468,"talent":81,"base_allowance":9},"grade":1,"zeal":34,"purse":0,"seen":{"counts":[16,10,0,0,0,0,0,0,0,0]},"defeats":[0,0,0,0,0,0,0,0,0,0,0,0,0,0,0,0,0,0,0,0,0,0,0,0,0,0,0,0,0,0,0,0,0,0,0,0,0,0,0,0,0,0,0,0,0,0,0,0,0,0,0,0,0,0,0,0,0,0,0,0],"wins":0,"losses":0},{"nature":{"name":"Dev","look":351,"talent":10,"base_allowance":13},"grade":2,"zeal":0,"purse":18,"seen":{"counts":[83,33,0,0,0,0,0,0,0,0]},"defeats":[0,0,0,0,0,0,0,0,0,0,0,0,0,0,0,0,0,0,0,0,0,0,0,0,1,0,0,0,0,0,0,0,0,0,0,0,0,0,0,0,0,0,0,1,0,0,0,0,0,0,0,0,0,0,0,0,0,0,0,0],"wins":2,"losses":7},{"nature":{"name":"Finn","look":32432,"talent":23,"base_allowance":14},"grade":3,"zeal":0,"purse":36,"seen":{"counts":[69,20,0,0,0,0,0,0,0,0]},"defeats":[0,0,0,0,0,0,0,0,0,0,0,0,0,0,0,0,0,0,0,0,0,0,0,0,0,0,0,0,0,0,0,0,0,0,0,0,0,0,0,0,0,0,0,0,0,0,0,0,0,0,0,0,0,0,0,0,0,0,0,0],"wins":0,"losses":0},{"nature":{"name":"Toby","look":11975,"talent":14,"base_allowance":19},"grade":4,"zeal":0,"purse":50,"seen":{"counts":[44,16,0,0,0,0,0,0,0,1]},"defeats":[0,0,0,0,0,0,0,0,0,0,0,0,0,0,0,0,0,0,0,0,0,0,0,0,0,0,0,0,0,0,0,0,0,0,0,0,0,0,0,0,0,0,0,0,0,0,0,0,0,0,0,0,0,0,0,0,0,0,0,0],"wins":0,"losses":0},{"nature":{"name":"Esme","look":46490,"talent":23,"base_allowance":12},"grade":5,"zeal":22,"purse":40,"seen":{"counts":[46,16,0,0,0,0,0,0,0,0]},"defeats":[0,0,0,0,0,0,0,0,0,0,0,0,0,0,0,0,0,0,0,0,0,0,0,0,0,0,0,0,0,0,0,0,0,0,0,0,0,0,0,0,0,0,0,0,0,0,0,0,0,0,0,0,0,0,0,0,0,0,0,0],"wins":0,"losses":0},{"nature":{"name":"Dara","look":51521,"talent":0,"base_allowance":8},"grade":6,"zeal":50,"purse":18,"seen":{"counts":[94,21,0,0,0,0,0,0,0,0]},"defeats":[0,0,0,0,2,0,0,0,0,0,0,0,0,0,0,0,0,0,0,0,0,0,0,0,0,0,0,0,0,0,0,0,0,0,0,0,0,0,0,0,0,0,0,0,0,0,0,0,0,0,0,0,0,0,0,0,0,0,0,0],"wins":2,"losses":7},{"nature":{"name":"Omar","look":34683,"talent":32,"base_allowance":14},"grade":1,"zeal":17,"purse":0,"seen":{"counts":[20,8,0,0,0,0,0,0,0,2]},"defeats":[0,0,0,0,0,0,0,0,0,0,0,0,0,0,0,0,0,0,0,0,0,0,0,0,0,0,0,0,0,0,0,0,0,0,0,0,0,0,0,0,0,0,0,0,0,0,0,0,0,0,0,0,0,0,0,0,0,0,0,0],"wins":0,"losses":0}],"marbles":{"all":[{"serial":1,"kind":"clay","owner":{"child":26},"times_won":3},{"serial":2,"kind":"clay","owner":{"child":26},"times_won":3},{"serial":3,"kind":"clay","owner":{"child":26},"times_won":3},{"serial":4,"kind":"clay","owner":{"child":26},"times_won":3},{"serial":5,"kind":"clay","owner":{"child":26},"times_won":3},{"serial":6,"kind":"clay","owner":{"child":26},"times_won":3},{"serial":7,"kind":"clay","owner":{"child":26},"times_won":3},{"serial":8,"kind":"clay","owner":{"child":26},"times_won":3},{"serial":9,"kind":"cats_eye","owner":{"child":26},"times_won":1},{"serial":10,"kind":"cats_eye","owner":{"child":26},"times_won":1},{"serial":15,"kind":"clay","owner":{"child":40},"times_won":2},{"serial":16,"kind":"cats_eye","owner":{"child":28},"times_won":3},{"serial":17,"kind":"cats_eye","owner":{"child":28},"times_won":3},{"serial":18,"kind":"cats_eye","owner":{"child":2},"times_won":2},{"serial":25,"kind":"clay","owner":{"child":28},"times_won":1},{"serial":26,"kind":"clay","owner":{"child":28},"times_won":1},{"serial":27,"kind":"cats_eye","owner":{"child":28},"times_won":1},{"serial":28,"kind":"cats_eye","owner":{"child":28},"times_won":1},{"serial":29,"kind":"cats_eye","owner":{"child":28},"times_won":1},{"serial":39,"kind":"clay","owner":{"child":6},"times_won":3},{"serial":40,"kind":"clay","owner":{"child":6},"times_won":3},{"serial":41,"kind":"clay","owner":{"child":6},"times_won":3},{"serial":42,"kind":"clay","owner":{"child":24},"times_won":1},{"serial":43,"kind":"clay","owner":{"child":24},"times_won":1},{"serial":44,"kind":"clay","owner":{"child":24},"times_won":1},{"serial":45,"kind":"clay","owner":{"child":6},"times_won":0},{"serial":46,"kind":"clay","owner":{"child":6},"times_won":0},{"serial":47,"kind":"clay","owner":{"child":6},"times_won":0},{"serial":48,"kind":"cats_eye","owner":{"child":24},"times_won":1},{"serial":49,"kind":"cats_eye","owner":{"child":24},"times_won":1},{"serial":50,"kind":"clay","owner":{"child":8},"times_won":4},{"serial":51,"kind":"clay","owner":{"child":8},"times_won":4},{"serial":52,"kind":"clay","owner":{"child":8},"times_won":4},{"serial":53,"kind":"clay","owner":{"child":43},"times_won":3},{"serial":54,"kind":"clay","owner":{"child":12},"times_won":2},{"serial":55,"kind":"clay","owner":{"child":12},"times_won":2},{"serial":56,"kind":"clay","owner":{"child":8},"times_won":0},{"serial":57,"kind":"clay","owner":{"child":8},"times_won":0},{"serial":58,"kind":"clay","owner":{"child":8},"times_won":0},{"serial":59,"kind":"clay","owner":{"child":8},"times_won":0},{"serial":60,"kind":"clay","owner":{"child":8},"times_won":0},{"serial":61,"kind":"cats_eye","owner":{"child":8},"times_won":0},{"serial":62,"kind":"cats_eye","owner":{"child":8},"times_won":0},{"serial":63,"kind":"cats_eye","owner":{"child":8},"times_won":0},{"serial":64,"kind":"clay","owner":{"child":6},"times_won":1},{"serial":65,"kind":"clay","owner":{"child":6},"times_won":1},{"serial":66,"kind":"clay","owner":{"child":6},"times_won":1},{"serial":67,"kind":"clay","owner":{"child":6},"times_won":1},{"serial":68,"kind":"clay","owner":{"child":6},"times_won":1},{"serial":69,"kind":"clay","owner":{"child":12},"times_won":0},{"serial":70,"kind":"clay","owner":{"child":8},"times_won":1},{"serial":71,"kind":"clay","owner":{"child":8},"times_won":1},{"serial":72,"kind":"clay","owner":{"child":8},"times_won":1},{"serial":73,"kind":"clay","owner":{"child":8},"times_won":2},{"serial":74,"kind":"clay","owner":{"child":2},"times_won":1},{"serial":75,"kind":"clay","owner":{"child":2},"times_won":1},{"serial":76,"kind":"clay","owner":{"child":8},"times_won":2},{"serial":77,"kind":"clay","owner":{"child":26},"times_won":1},{"serial":78,"kind":"clay","owner":{"child":26},"times_won":1},{"serial":79,"kind":"cats_eye","owner":{"child":8},"times_won":1},{"serial":80,"kind":"cats_eye","owner":{"child":26},"times_won":1},{"serial":81,"kind":"cats_eye","owner":{"child":26},"times_won":1},{"serial":83,"kind":"clay","owner":{"child":40},"times_won":3},{"serial":84,"kind":"clay","owner":{"child":39},"times_won":2},{"serial":85,"kind":"clay","owner":{"child":39},"times_won":1},{"serial":86,"kind":"clay","owner":{"child":39},"times_won":1},{"serial":87,"kind":"clay","owner":{"child":39},"times_won":1},{"serial":88,"kind":"clay","owner":{"child":39},"times_won":1},{"serial":89,"kind":"clay","owner":{"child":39},"times_won":2},{"serial":90,"kind":"clay","owner":{"child":39},"times_won":2},{"serial":91,"kind":"clay","owner":{"child":4},"times_won":2},{"serial":99,"kind":"clay","owner":{"child":6},"times_won":1},{"serial":100,"kind":"clay","owner":{"child":6},"times_won":1},{"serial":101,"kind":"clay","owner":{"child":6},"times_won":1},{"serial":102,"kind":"clay","owner":{"child":6},"times_won":1},{"serial":103,"kind":"clay","owner":{"child":6},"times_won":1},{"serial":104,"kind":"clay","owner":{"child":6},"times_won":1},{"serial":105,"kind":"clay","owner":{"child":24},"times_won":0},{"serial":106,"kind":"cats_eye","owner":{"child":24},"times_won":0},{"serial":107,"kind":"cats_eye","owner":{"child":24},"times_won":0},{"serial":108,"kind":"cats_eye","owner":{"child":24},"times_won":0},{"serial":109,"kind":"clay","owner":{"child":6},"times_won":7},{"serial":110,"kind":"clay","owner":{"child":6},"times_won":5},{"serial":111,"kind":"clay","owner":{"child":43},"times_won":4},{"serial":112,"kind":"clay","owner":{"child":12},"times_won":1},{"serial":113,"kind":"clay","owner":{"child":37},"times_won":2},{"serial":114,"kind":"clay","owner":{"child":37},"times_won":2},{"serial":115,"kind":"clay","owner":{"child":43},"times_won":1},{"serial":116,"kind":"clay","owner":{"child":25},"times_won":0},{"serial":117,"kind":"clay","owner":{"child":26},"times_won":0},{"serial":118,"kind":"clay","owner":{"child":26},"times_won":0},{"serial":119,"kind":"clay","owner":{"child":26},"times_won":0},{"serial":120,"kind":"clay","owner":{"child":26},"times_won":0},{"serial":121,"kind":"clay","owner":{"child":26},"times_won":0},{"serial":122,"kind":"clay","owner":{"child":26},"times_won":0},{"serial":123,"kind":"cats_eye","owner":{"child":26},"times_won":0},{"serial":124,"kind":"cats_eye","owner":{"child":26},"times_won":0},{"serial":125,"kind":"clay","owner":{"child":28},"times_won":2},{"serial":126,"kind":"clay","owner":{"child":4},"times_won":1},{"serial":127,"kind":"clay","owner":{"child":4},"times_won":1},{"serial":128,"kind":"clay","owner":{"child":28},"times_won":0},{"serial":129,"kind":"clay","owner":{"child":28},"times_won":0},{"serial":130,"kind":"clay","owner":{"child":28},"times_won":0},{"serial":131,"kind":"clay","owner":{"child":28},"times_won":0},{"serial":132,"kind":"clay","owner":{"child":26},"times_won":2},{"serial":133,"kind":"clay","owner":{"child":26},"times_won":2},{"serial":134,"kind":"clay","owner":{"child":26},"times_won":2},{"serial":135,"kind":"clay","owner":{"child":26},"times_won":2},{"serial":136,"kind":"clay","owner":{"child":12},"times_won":1},{"serial":137,"kind":"clay","owner":{"child":12},"times_won":1},{"serial":138,"kind":"clay","owner":{"child":8},"times_won":1},{"serial":139,"kind":"cats_eye","owner":{"child":8},"times_won":1},{"serial":140,"kind":"cats_eye","owner":{"child":8},"times_won":2},{"serial":151,"kind":"clay","owner":{"child":24},"times_won":1},{"serial":152,"kind":"clay","owner":{"child":24},"times_won":1},{"serial":153,"kind":"clay","owner":{"child":24},"times_won":1},{"serial":154,"kind":"clay","owner":{"child":25},"times_won":4},{"serial":155,"kind":"clay","owner":{"child":7},"times_won":3},{"serial":156,"kind":"clay","owner":{"child":24},"times_won":1},{"serial":157,"kind":"clay","owner":{"child":12},"times_won":1},{"serial":158,"kind":"cats_eye","owner":{"child":24},"times_won":1},{"serial":159,"kind":"clay","owner":{"child":25},"times_won":1},{"serial":160,"kind":"clay","owner":{"child":25},"times_won":1},{"serial":161,"kind":"clay","owner":{"child":37},"times_won":0},{"serial":162,"kind":"clay","owner":{"child":37},"times_won":0},{"serial":163,"kind":"clay","owner":{"child":37},"times_won":0},{"serial":164,"kind":"clay","owner":{"child":37},"times_won":0},{"serial":165,"kind":"clay","owner":{"child":37},"times_won":0},{"serial":166,"kind":"clay","owner":{"child":37},"times_won":0},{"serial":167,"kind":"clay","owner":{"child":37},"times_won":0},{"serial":168,"kind":"cats_eye","owner":{"child":37},"times_won":2},{"serial":169,"kind":"cats_eye","owner":{"child":37},"times_won":2},{"serial":170,"kind":"clay","owner":{"child":26},"times_won":1},{"serial":171,"kind":"clay","owner":{"child":26},"times_won":2},{"serial":172,"kind":"clay","owner":{"child":8},"times_won":2},{"serial":173,"kind":"clay","owner":{"child":8},"times_won":2},{"serial":174,"kind":"clay","owner":{"child":8},"times_won":1},{"serial":175,"kind":"clay","owner":{"child":8},"times_won":1},{"serial":176,"kind":"clay","owner":{"child":26},"times_won":1},{"serial":177,"kind":"cats_eye","owner":{"child":8},"times_won":1},{"serial":178,"kind":"clay","owner":{"child":39},"times_won":0},{"serial":179,"kind":"clay","owner":{"child":39},"times_won":0},{"serial":180,"kind":"clay","owner":{"child":39},"times_won":0},{"serial":181,"kind":"clay","owner":{"child":39},"times_won":0},{"serial":182,"kind":"clay","owner":{"child":39},"times_won":0},{"serial":183,"kind":"clay","owner":{"child":39},"times_won":0},{"serial":184,"kind":"clay","owner":{"child":39},"times_won":0},{"serial":185,"kind":"clay","owner":{"child":39},"times_won":0},{"serial":186,"kind":"clay","owner":{"child":4},"times_won":1},{"serial":187,"kind":"clay","owner":{"child":4},"times_won":1},{"serial":188,"kind":"clay","owner":{"child":4},"times_won":1},{"serial":189,"kind":"clay","owner":{"child":4},"times_won":1},{"serial":190,"kind":"clay","owner":{"child":4},"times_won":1},{"serial":191,"kind":"clay","owner":{"child":4},"times_won":2},{"serial":192,"kind":"cats_eye","owner":{"child":28},"times_won":1},{"serial":193,"kind":"cats_eye","owner":{"child":28},"times_won":1},{"serial":194,"kind":"cats_eye","owner":{"child":28},"times_won":1},{"serial":204,"kind":"clay","owner":{"child":8},"times_won":1},{"serial":205,"kind":"clay","owner":{"child":8},"times_won":1},{"serial":206,"kind":"clay","owner":{"child":8},"times_won":1},{"serial":207,"kind":"clay","owner":{"child":8},"times_won":1},{"serial":208,"kind":"clay","owner":{"child":37},"times_won":1},{"serial":209,"kind":"clay","owner":{"child":37},"times_won":1},{"serial":210,"kind":"clay","owner":{"child":37},"times_won":1},{"serial":211,"kind":"clay","owner":{"child":43},"times_won":0},{"serial":212,"kind":"clay","owner":{"child":43},"times_won":0},{"serial":213,"kind":"cats_eye","owner":{"child":43},"times_won":0},{"serial":214,"kind":"cats_eye","owner":{"child":43},"times_won":0},{"serial":215,"kind":"clay","owner":{"child":4},"times_won":3},{"serial":216,"kind":"clay","owner":{"child":40},"times_won":1},{"serial":217,"kind":"clay","owner":{"child":40},"times_won":1},{"serial":218,"kind":"clay","owner":{"child":40},"times_won":1},{"serial":219,"kind":"clay","owner":{"child":4},"times_won":1},{"serial":220,"kind":"clay","owner":{"child":4},"times_won":1},{"serial":221,"kind":"clay","owner":{"child":4},"times_won":1},{"serial":228,"kind":"clay","owner":{"child":4},"times_won":2},{"serial":229,"kind":"clay","owner":{"child":4},"times_won":2},{"serial":230,"kind":"clay","owner":{"child":3},"times_won":1},{"serial":231,"kind":"clay","owner":{"child":7},"times_won":1},{"serial":232,"kind":"clay","owner":{"child":37},"times_won":1},{"serial":233,"kind":"clay","owner":{"child":37},"times_won":1},{"serial":234,"kind":"clay","owner":{"child":37},"times_won":1},{"serial":235,"kind":"clay","owner":{"child":37},"times_won":1},{"serial":236,"kind":"clay","owner":{"child":37},"times_won":1},{"serial":237,"kind":"clay","owner":{"child":37},"times_won":1},{"serial":238,"kind":"clay","owner":{"child":37},"times_won":1},{"serial":239,"kind":"clay","owner":{"child":49},"times_won":0},{"serial":240,"kind":"clay","owner":{"child":49},"times_won":0},{"serial":241,"kind":"clay","owner":{"child":28},"times_won":1},{"serial":242,"kind":"clay","owner":{"child":28},"times_won":1},{"serial":245,"kind":"clay","owner":{"child":39},"times_won":1},{"serial":246,"kind":"clay","owner":{"child":28},"times_won":2},{"serial":257,"kind":"clay","owner":{"child":43},"times_won":1},{"serial":258,"kind":"clay","owner":{"child":43},"times_won":1},{"serial":259,"kind":"clay","owner":{"child":43},"times_won":1},{"serial":260,"kind":"clay","owner":{"child":43},"times_won":1},{"serial":261,"kind":"clay","owner":{"child":6},"times_won":1},{"serial":262,"kind":"clay","owner":{"child":6},"times_won":1},{"serial":263,"kind":"clay","owner":{"child":6},"times_won":1},{"serial":264,"kind":"clay","owner":{"child":37},"times_won":1},{"serial":265,"kind":"clay","owner":{"child":6},"times_won":2},{"serial":266,"kind":"cats_eye","owner":{"child":43},"times_won":1},{"serial":267,"kind":"cats_eye","owner":{"child":24},"times_won":1},{"serial":268,"kind":"clay","owner":{"child":4},"times_won":1},{"serial":269,"kind":"clay","owner":{"child":4},"times_won":1},{"serial":270,"kind":"clay","owner":{"child":4},"times_won":1},{"serial":271,"kind":"clay","owner":{"child":4},"times_won":1},{"serial":272,"kind":"clay","owner":{"child":4},"times_won":2},{"serial":273,"kind":"clay","owner":{"child":28},"times_won":2},{"serial":274,"kind":"clay","owner":{"child":28},"times_won":2},{"serial":275,"kind":"clay","owner":{"child":28},"times_won":1},{"serial":276,"kind":"cats_eye","owner":{"child":28},"times_won":2},{"serial":284,"kind":"clay","owner":{"child":28},"times_won":1},{"serial":285,"kind":"clay","owner":{"child":37},"times_won":0},{"serial":288,"kind":"clay","owner":{"child":43},"times_won":0},{"serial":289,"kind":"clay","owner":{"child":26},"times_won":0},{"serial":290,"kind":"clay","owner":{"child":58},"times_won":0},{"serial":291,"kind":"clay","owner":{"child":40},"times_won":0},{"serial":292,"kind":"clay","owner":{"child":7},"times_won":0},{"serial":293,"kind":"clay","owner":{"child":26},"times_won":1},{"serial":294,"kind":"clay","owner":{"child":28},"times_won":0},{"serial":295,"kind":"clay","owner":{"child":2},"times_won":0},{"serial":296,"kind":"clay","owner":{"child":3},"times_won":0},{"serial":301,"kind":"clay","owner":{"child":2},"times_won":1},{"serial":302,"kind":"clay","owner":{"child":2},"times_won":1},{"serial":303,"kind":"clay","owner":{"child":40},"times_won":1},{"serial":308,"kind":"clay","owner":{"child":24},"times_won":0},{"serial":309,"kind":"clay","owner":{"child":39},"times_won":0},{"serial":310,"kind":"clay","owner":{"child":39},"times_won":0},{"serial":311,"kind":"clay","owner":{"child":39},"times_won":0},{"serial":312,"kind":"clay","owner":{"child":39},"times_won":0},{"serial":315,"kind":"cats_eye","owner":{"child":24},"times_won":1},{"serial":316,"kind":"cats_eye","owner":{"child":24},"times_won":1},{"serial":317,"kind":"cats_eye","owner":{"child":37},"times_won":2},{"serial":318,"kind":"cats_eye","owner":{"child":43},"times_won":0},{"serial":319,"kind":"cats_eye","owner":{"child":26},"times_won":0},{"serial":320,"kind":"cats_eye","owner":{"child":40},"times_won":1},{"serial":321,"kind":"cats_eye","owner":{"child":8},"times_won":0},{"serial":322,"kind":"cats_eye","owner":{"child":49},"times_won":0},{"serial":323,"kind":"cats_eye","owner":{"child":28},"times_won":1},{"serial":324,"kind":"cats_eye","owner":{"child":7},"times_won":0},{"serial":325,"kind":"cats_eye","owner":{"child":38},"times_won":0},{"serial":326,"kind":"cats_eye","owner":{"child":28},"times_won":0},{"serial":327,"kind":"cats_eye","owner":{"child":2},"times_won":0},{"serial":328,"kind":"cats_eye","owner":{"child":39},"times_won":1},{"serial":329,"kind":"cats_eye","owner":{"child":6},"times_won":2},{"serial":330,"kind":"cats_eye","owner":{"child":24},"times_won":1},{"serial":331,"kind":"cats_eye","owner":{"child":38},"times_won":1},{"serial":332,"kind":"cats_eye","owner":{"child":38},"times_won":1},{"serial":337,"kind":"dragon","owner":{"child":26},"times_won":2},{"serial":341,"kind":"dragon","owner":{"child":3},"times_won":1},{"serial":342,"kind":"dragon","owner":{"child":26},"times_won":0},{"serial":347,"kind":"dragon","owner":"shop","times_won":0},{"serial":348,"kind":"dragon","owner":"shop","times_won":0},{"serial":349,"kind":"dragon","owner":"shop","times_won":0},{"serial":350,"kind":"dragon","owner":"shop","times_won":0},{"serial":351,"kind":"dragon","owner":"shop","times_won":0},{"serial":352,"kind":"dragon","owner":"shop","times_won":0},{"serial":353,"kind":"dragon","owner":"shop","times_won":0},{"serial":354,"kind":"dragon","owner":"shop","times_won":0},{"serial":355,"kind":"dragon","owner":"shop","times_won":0},{"serial":356,"kind":"dragon","owner":"shop","times_won":0},{"serial":357,"kind":"dragon","owner":"shop","times_won":0},{"serial":358,"kind":"dragon","owner":"shop","times_won":0}],"next_serial":359}},"shop":{"till":1620,"premises":"emporium","jars":[{"price":6,"offer":3,"is_kept_stocked":false},{"price":12,"offer":0,"is_kept_stocked":false},{"price":24,"offer":0,"is_kept_stocked":false},{"price":15,"offer":0,"is_kept_stocked":false},{"price":30,"offer":0,"is_kept_stocked":false},{"price":21,"offer":0,"is_kept_stocked":false},{"price":42,"offer":0,"is_kept_stocked":false},{"price":36,"offer":0,"is_kept_stocked":false},{"price":54,"offer":0,"is_kept_stocked":false},{"price":25,"offer":0,"is_kept_stocked":true}],"bags_a_week":0,"bag_kind":"clay"},"week":12,"weeks_since_cup":5,"weeks_in_debt":0,"quiet_weeks":0,"ledger":[{"week":0,"till":500,"players":32,"skippers":28,"rates":[10,24,60,60,60,60,60,60,60,60]},{"week":11,"till":1970,"players":31,"skippers":29,"rates":[8,21,60,60,60,60,60,60,60,60]},{"week":12,"till":1620,"players":18,"skippers":42,"rates":[10,22,60,60,60,60,60,60,60,60]}]},"last_week":{"sold":{"counts":[0,0,0,0,0,0,0,0,0,8]},"takings":200,"spent":{"boxes":0,"moving":0},"fee":0,"refund":0,"buybacks":0,"restocking":300,"rent":250,"stories":[{"picture":{"child":45314},"text":"Tam won the most, and is 14 marbles up."},{"picture":{"marble":"dragon"},"text":"Nadia lost a precious Dragon's Eye to Tilly."},{"picture":{"child":38640},"text":"Kit, Eli, Pip and 3 others lost everything, and took up jump rope."}],"games":[{"seat":26,"occasion":"Monday","opponent":"Nadia","gain":3},{"seat":2,"occasion":"Monday","opponent":"Tilly","gain":-3},{"seat":24,"occasion":"Monday","opponent":"Vic","gain":4},{"seat":6,"occasion":"Monday","opponent":"Milo","gain":-4},{"seat":8,"occasion":"Monday","opponent":"Tess","gain":3},{"seat":20,"occasion":"Monday","opponent":"Asha","gain":-3},{"seat":28,"occasion":"Monday","opponent":"Benny","gain":3},{"seat":46,"occasion":"Monday","opponent":"Tam","gain":-3},{"seat":3,"occasion":"Monday","opponent":"Pip","gain":3},{"seat":21,"occasion":"Monday","opponent":"Amara","gain":-3},{"seat":36,"occasion":"Monday","opponent":"Dev","gain":1},{"seat":54,"occasion":"Monday","opponent":"Eli","gain":-1},{"seat":37,"occasion":"Monday","opponent":"Mabel","gain":3},{"seat":7,"occasion":"Monday","opponent":"Hana","gain":-3},{"seat":25,"occasion":"Monday","opponent":"Mei","gain":2},{"seat":49,"occasion":"Monday","opponent":"Vera","gain":-2},{"seat":40,"occasion":"Monday","opponent":"Dara","gain":2},{"seat":58,"occasion":"Monday","opponent":"Odie","gain":-2},{"seat":38,"occasion":"Monday","opponent":"Kit","gain":1},{"seat":32,"occasion":"Monday","opponent":"Nell","gain":-1},{"seat":12,"occasion":"Monday","opponent":"Ida","gain":2},{"seat":43,"occasion":"Monday","opponent":"Ezra","gain":-2},{"seat":4,"occasion":"Monday","opponent":"Rafi","gain":-10},{"seat":12,"occasion":"Tuesday","opponent":"Eli","gain":1},{"seat":36,"occasion":"Tuesday","opponent":"Ezra","gain":-1},{"seat":8,"occasion":"Tuesday","opponent":"Nell","gain":2},{"seat":38,"occasion":"Tuesday","opponent":"Asha","gain":-2},{"seat":24,"occasion":"Tuesday","opponent":"Vic","gain":5},{"seat":6,"occasion":"Tuesday","opponent":"Milo","gain":-5},{"seat":25,"occasion":"Tuesday","opponent":"Mei","gain":2},{"seat":49,"occasion":"Tuesday","opponent":"Vera","gain":-2},{"seat":39,"occasion":"Tuesday","opponent":"Amara","gain":4},{"seat":3,"occasion":"Tuesday","opponent":"Josie","gain":-4},{"seat":54,"occasion":"Tuesday","opponent":"Ida","gain":1},{"seat":43,"occasion":"Tuesday","opponent":"Dev","gain":-1},{"seat":7,"occasion":"Tuesday","opponent":"Hana","gain":2},{"seat":37,"occasion":"Tuesday","opponent":"Mabel","gain":-2},{"seat":26,"occasion":"Tuesday","opponent":"Tess","gain":2},{"seat":20,"occasion":"Tuesday","opponent":"Tilly","gain":-2},{"seat":40,"occasion":"Tuesday","opponent":"Pip","gain":2},{"seat":21,"occasion":"Tuesday","opponent":"Odie","gain":-2},{"seat":4,"occasion":"Tuesday","opponent":"Dara","gain":2},{"seat":58,"occasion":"Tuesday","opponent":"Bea","gain":-2},{"seat":28,"occasion":"Tuesday","opponent":"Zora","gain":1},{"seat":2,"occasion":"Tuesday","opponent":"Benny","gain":2},{"seat":46,"occasion":"Tuesday","opponent":"Nadia","gain":-2},{"seat":28,"occasion":"Wednesday","opponent":"Bea","gain":6},{"seat":4,"occasion":"Wednesday","opponent":"Tam","gain":-6},{"seat":38,"occasion":"Wednesday","opponent":"Tess","gain":1},{"seat":20,"occasion":"Wednesday","opponent":"Nell","gain":-1},{"seat":40,"occasion":"Wednesday","opponent":"Benny","gain":1},{"seat":46,"occasion":"Wednesday","opponent":"Odie","gain":-1},{"seat":37,"occasion":"Wednesday","opponent":"Mei","gain":4},{"seat":49,"occasion":"Wednesday","opponent":"Hana","gain":-4},{"seat":6,"occasion":"Wednesday","opponent":"Eli","gain":1},{"seat":36,"occasion":"Wednesday","opponent":"Vic","gain":-1},{"seat":12,"occasion":"Wednesday","opponent":"Milo","gain":3},{"seat":24,"occasion":"Wednesday","opponent":"Ezra","gain":-3},{"seat":58,"occasion":"Wednesday","opponent":"Idris","gain":-1},{"seat":25,"occasion":"Wednesday","opponent":"Mabel","gain":2},{"seat":7,"occasion":"Wednesday","opponent":"Vera","gain":-2},{"seat":8,"occasion":"Wednesday","opponent":"Tilly","gain":9},{"seat":26,"occasion":"Wednesday","opponent":"Asha","gain":-9},{"seat":2,"occasion":"Wednesday","opponent":"Pip","gain":1},{"seat":21,"occasion":"Wednesday","opponent":"Nadia","gain":-1},{"seat":39,"occasion":"Wednesday","opponent":"Amara","gain":2},{"seat":3,"occasion":"Wednesday","opponent":"Josie","gain":-2},{"seat":43,"occasion":"Wednesday","opponent":"Dev","gain":2},{"seat":54,"occasion":"Wednesday","opponent":"Ida","gain":-2},{"seat":4,"occasion":"Thursday","opponent":"Dara","gain":1},{"seat":58,"occasion":"Thursday","opponent":"Bea","gain":-1},{"seat":6,"occasion":"Thursday","opponent":"Ezra","gain":4},{"seat":12,"occasion":"Thursday","opponent":"Vic","gain":-4},{"seat":24,"occasion":"Thursday","opponent":"Dev","gain":1},{"seat":54,"occasion":"Thursday","opponent":"Milo","gain":-1},{"seat":3,"occasion":"Thursday","opponent":"Pip","gain":1},{"seat":21,"occasion":"Thursday","opponent":"Amara","gain":-1},{"seat":7,"occasion":"Thursday","opponent":"Ida","gain":2},{"seat":43,"occasion":"Thursday","opponent":"Mabel","gain":-2},{"seat":28,"occasion":"Thursday","opponent":"Odie","gain":3},{"seat":40,"occasion":"Thursday","opponent":"Tam","gain":-3},{"seat":46,"occasion":"Thursday","opponent":"Farah","gain":-1},{"seat":37,"occasion":"Thursday","opponent":"Mei","gain":3},{"seat":49,"occasion":"Thursday","opponent":"Hana","gain":-3},{"seat":38,"occasion":"Thursday","opponent":"Tess","gain":1},{"seat":20,"occasion":"Thursday","opponent":"Nell","gain":-1},{"seat":26,"occasion":"Thursday","opponent":"Asha","gain":8},{"seat":8,"occasion":"Thursday","opponent":"Tilly","gain":-8},{"seat":2,"occasion":"Thursday","opponent":"Vera","gain":3},{"seat":25,"occasion":"Thursday","opponent":"Nadia","gain":-3},{"seat":43,"occasion":"Friday","opponent":"Vera","gain":3},{"seat":25,"occasion":"Friday","opponent":"Ida","gain":-3},{"seat":40,"occasion":"Friday","opponent":"Josie","gain":2},{"seat":39,"occasion":"Friday","opponent":"Odie","gain":-2},{"seat":37,"occasion":"Friday","opponent":"Mei","gain":2},{"seat":49,"occasion":"Friday","opponent":"Hana","gain":-2},{"seat":24,"occasion":"Friday","opponent":"Dev","gain":1},{"seat":54,"occasion":"Friday","opponent":"Milo","gain":-1},{"seat":26,"occasion":"Friday","opponent":"Nell","gain":2},{"seat":38,"occasion":"Friday","opponent":"Tilly","gain":-2},{"seat":6,"occasion":"Friday","opponent":"Mabel","gain":2},{"seat":7,"occasion":"Friday","opponent":"Vic","gain":-2},{"seat":4,"occasion":"Friday","opponent":"Amara","gain":2},{"seat":3,"occasion":"Friday","opponent":"Bea","gain":-2},{"seat":28,"occasion":"Friday","opponent":"Dara","gain":1},{"seat":58,"occasion":"Friday","opponent":"Tam","gain":-1},{"seat":46,"occasion":"Friday","opponent":"Idris","gain":-1},{"seat":8,"occasion":"Friday","opponent":"Nadia","gain":4},{"seat":2,"occasion":"Friday","opponent":"Asha","gain":-4}]},"spent":{"boxes":0,"moving":0},"milestone":{"summer":[{"name":"Rafi","marbles":36},{"name":"Marco","marbles":29},{"name":"Ivo","marbles":17},{"name":"Idris","marbles":4},{"name":"Cass","marbles":4},{"name":"Farah","marbles":2},{"name":"Zora","marbles":2},{"name":"Flora","marbles":0},{"name":"Rudy","marbles":0},{"name":"Olive","marbles":0}]}}
