{"hill":1,"spring":"middle","rounds_played":1,"settled":{"cracks":[{"course":{"from":0,"turn":"left","to":5},"width":3},{"course":{"from":0,"turn":"right","to":6},"width":1},{"course":{"from":1,"turn":"left","to":6},"width":3},{"course":{"from":1,"turn":"right","to":7},"width":1},{"course":{"from":2,"turn":"left","to":7},"width":1},{"course":{"from":2,"turn":"right","to":8},"width":3},{"course":{"from":3,"turn":"left","to":8},"width":2},{"course":{"from":3,"turn":"down","to":15},"width":2},{"course":{"from":3,"turn":"right","to":9},"width":3},{"course":{"from":4,"turn":"left","to":9},"width":1},{"course":{"from":4,"turn":"down","to":16},"width":1},{"course":{"from":4,"turn":"right","to":10},"width":2},{"course":{"from":5,"turn":"left","to":11},"width":3},{"course":{"from":5,"turn":"right","to":12},"width":1},{"course":{"from":6,"turn":"left","to":12},"width":3},{"course":{"from":6,"turn":"down","to":20},"width":1},{"course":{"from":6,"turn":"right","to":13},"width":1},{"course":{"from":7,"turn":"left","to":13},"width":3},{"course":{"from":7,"turn":"right","to":14},"width":2},{"course":{"from":8,"turn":"left","to":14},"width":3},{"course":{"from":8,"turn":"down","to":22},"width":1},{"course":{"from":9,"turn":"left","to":15},"width":3},{"course":{"from":10,"turn":"left","to":16},"width":1},{"course":{"from":10,"turn":"down","to":24},"width":1},{"course":{"from":10,"turn":"right","to":17},"width":1},{"course":{"from":11,"turn":"left","to":18},"width":2},{"course":{"from":11,"turn":"down","to":26},"width":3},{"course":{"from":11,"turn":"right","to":19},"width":2},{"course":{"from":12,"turn":"left","to":19},"width":3},{"course":{"from":12,"turn":"down","to":27},"width":1},{"course":{"from":12,"turn":"right","to":20},"width":3},{"course":{"from":13,"turn":"down","to":28},"width":3},{"course":{"from":13,"turn":"right","to":21},"width":1},{"course":{"from":14,"turn":"left","to":21},"width":3},{"course":{"from":14,"turn":"right","to":22},"width":1},{"course":{"from":15,"turn":"left","to":22},"width":2},{"course":{"from":15,"turn":"right","to":23},"width":3},{"course":{"from":16,"turn":"left","to":23},"width":3},{"course":{"from":16,"turn":"right","to":24},"width":1},{"course":{"from":17,"turn":"left","to":24},"width":3},{"course":{"from":17,"turn":"right","to":25},"width":1},{"course":{"from":18,"turn":"right","to":26},"width":2},{"course":{"from":19,"turn":"left","to":26},"width":2},{"course":{"from":19,"turn":"right","to":27},"width":3},{"course":{"from":20,"turn":"down","to":35},"width":3},{"course":{"from":20,"turn":"right","to":28},"width":1},{"course":{"from":21,"turn":"left","to":28},"width":1},{"course":{"from":21,"turn":"right","to":29},"width":1},{"course":{"from":22,"turn":"left","to":29},"width":3},{"course":{"from":22,"turn":"right","to":30},"width":2},{"course":{"from":23,"turn":"right","to":31},"width":2},{"course":{"from":24,"turn":"left","to":31},"width":2},{"course":{"from":24,"turn":"down","to":39},"width":1},{"course":{"from":24,"turn":"right","to":32},"width":1},{"course":{"from":25,"turn":"left","to":32},"width":3},{"course":{"from":26,"turn":"left","to":33},"width":1},{"course":{"from":26,"turn":"down","to":41},"width":3},{"course":{"from":26,"turn":"right","to":34},"width":2},{"course":{"from":27,"turn":"left","to":34},"width":3},{"course":{"from":27,"turn":"down","to":42},"width":1},{"course":{"from":27,"turn":"right","to":35},"width":2},{"course":{"from":28,"turn":"left","to":35},"width":1},{"course":{"from":28,"turn":"right","to":36},"width":1},{"course":{"from":29,"turn":"down","to":44},"width":1},{"course":{"from":30,"turn":"left","to":37},"width":2},{"course":{"from":30,"turn":"right","to":38},"width":2},{"course":{"from":31,"turn":"down","to":46},"width":2},{"course":{"from":31,"turn":"right","to":39},"width":3},{"course":{"from":32,"turn":"left","to":39},"width":3},{"course":{"from":32,"turn":"right","to":40},"width":3},{"course":{"from":33,"turn":"right","to":41},"width":1},{"course":{"from":34,"turn":"left","to":41},"width":2},{"course":{"from":35,"turn":"left","to":42},"width":2},{"course":{"from":36,"turn":"left","to":43},"width":3},{"course":{"from":36,"turn":"down","to":51},"width":2},{"course":{"from":36,"turn":"right","to":44},"width":1},{"course":{"from":37,"turn":"left","to":44},"width":1},{"course":{"from":37,"turn":"right","to":45},"width":1},{"course":{"from":38,"turn":"left","to":45},"width":1},{"course":{"from":38,"turn":"right","to":46},"width":1},{"course":{"from":39,"turn":"left","to":46},"width":3},{"course":{"from":39,"turn":"right","to":47},"width":1},{"course":{"from":40,"turn":"left","to":47},"width":2},{"course":{"from":41,"turn":"left","to":48},"width":3},{"course":{"from":41,"turn":"right","to":49},"width":1},{"course":{"from":42,"turn":"right","to":50},"width":2},{"course":{"from":43,"turn":"left","to":50},"width":2},{"course":{"from":43,"turn":"right","to":51},"width":3},{"course":{"from":44,"turn":"left","to":51},"width":3},{"course":{"from":44,"turn":"right","to":52},"width":3},{"course":{"from":45,"turn":"left","to":52},"width":3},{"course":{"from":45,"turn":"right","to":53},"width":2},{"course":{"from":46,"turn":"right","to":54},"width":2},{"course":{"from":47,"turn":"left","to":54},"width":1},{"course":{"from":47,"turn":"right","to":55},"width":3},{"course":{"from":48,"turn":"down","to":63},"width":3},{"course":{"from":48,"turn":"right","to":56},"width":2},{"course":{"from":49,"turn":"left","to":56},"width":2},{"course":{"from":49,"turn":"right","to":57},"width":2},{"course":{"from":50,"turn":"left","to":57},"width":2},{"course":{"from":50,"turn":"right","to":58},"width":1},{"course":{"from":51,"turn":"left","to":58},"width":2},{"course":{"from":51,"turn":"right","to":59},"width":2},{"course":{"from":52,"turn":"left","to":59},"width":3},{"course":{"from":52,"turn":"right","to":60},"width":1},{"course":{"from":53,"turn":"left","to":60},"width":1},{"course":{"from":53,"turn":"right","to":61},"width":3},{"course":{"from":54,"turn":"right","to":62},"width":2},{"course":{"from":55,"turn":"left","to":62},"width":2},{"course":{"from":56,"turn":"left","to":63},"width":2},{"course":{"from":56,"turn":"right","to":64},"width":1},{"course":{"from":57,"turn":"left","to":64},"width":1},{"course":{"from":58,"turn":"right","to":65},"width":3},{"course":{"from":59,"turn":"left","to":65},"width":3},{"course":{"from":59,"turn":"down","to":70},"width":2},{"course":{"from":59,"turn":"right","to":66},"width":1},{"course":{"from":60,"turn":"left","to":66},"width":2},{"course":{"from":61,"turn":"right","to":67},"width":1},{"course":{"from":62,"turn":"left","to":67},"width":2},{"course":{"from":62,"turn":"right","to":68},"width":2},{"course":{"from":63,"turn":"right","to":69},"width":2},{"course":{"from":64,"turn":"left","to":69},"width":2},{"course":{"from":65,"turn":"right","to":70},"width":3},{"course":{"from":66,"turn":"left","to":70},"width":1},{"course":{"from":67,"turn":"right","to":71},"width":2},{"course":{"from":68,"turn":"left","to":71},"width":3}]},"last_finishers":["middle","west","east"],"race":{"rock":{"cracks":[{"course":{"from":0,"turn":"left","to":5},"width":4},{"course":{"from":0,"turn":"right","to":6},"width":1},{"course":{"from":1,"turn":"left","to":6},"width":3},{"course":{"from":1,"turn":"right","to":7},"width":1},{"course":{"from":2,"turn":"left","to":7},"width":1},{"course":{"from":2,"turn":"right","to":8},"width":4},{"course":{"from":3,"turn":"left","to":8},"width":2},{"course":{"from":3,"turn":"down","to":15},"width":3},{"course":{"from":3,"turn":"right","to":9},"width":3},{"course":{"from":4,"turn":"left","to":9},"width":1},{"course":{"from":4,"turn":"down","to":16},"width":1},{"course":{"from":4,"turn":"right","to":10},"width":2},{"course":{"from":5,"turn":"left","to":11},"width":3},{"course":{"from":5,"turn":"right","to":12},"width":1},{"course":{"from":6,"turn":"left","to":12},"width":3},{"course":{"from":6,"turn":"down","to":20},"width":1},{"course":{"from":6,"turn":"right","to":13},"width":1},{"course":{"from":7,"turn":"left","to":13},"width":3},{"course":{"from":7,"turn":"right","to":14},"width":2},{"course":{"from":8,"turn":"left","to":14},"width":3},{"course":{"from":8,"turn":"down","to":22},"width":1},{"course":{"from":9,"turn":"left","to":15},"width":3},{"course":{"from":10,"turn":"left","to":16},"width":1},{"course":{"from":10,"turn":"down","to":24},"width":1},{"course":{"from":10,"turn":"right","to":17},"width":1},{"course":{"from":11,"turn":"left","to":18},"width":2},{"course":{"from":11,"turn":"down","to":26},"width":3},{"course":{"from":11,"turn":"right","to":19},"width":2},{"course":{"from":12,"turn":"left","to":19},"width":3},{"course":{"from":12,"turn":"down","to":27},"width":1},{"course":{"from":12,"turn":"right","to":20},"width":3},{"course":{"from":13,"turn":"down","to":28},"width":3},{"course":{"from":13,"turn":"right","to":21},"width":1},{"course":{"from":14,"turn":"left","to":21},"width":3},{"course":{"from":14,"turn":"right","to":22},"width":1},{"course":{"from":15,"turn":"left","to":22},"width":2},{"course":{"from":15,"turn":"right","to":23},"width":3},{"course":{"from":16,"turn":"left","to":23},"width":3},{"course":{"from":16,"turn":"right","to":24},"width":1},{"course":{"from":17,"turn":"left","to":24},"width":3},{"course":{"from":17,"turn":"right","to":25},"width":1},{"course":{"from":18,"turn":"right","to":26},"width":2},{"course":{"from":19,"turn":"left","to":26},"width":2},{"course":{"from":19,"turn":"right","to":27},"width":3},{"course":{"from":20,"turn":"down","to":35},"width":3},{"course":{"from":20,"turn":"right","to":28},"width":1},{"course":{"from":21,"turn":"left","to":28},"width":1},{"course":{"from":21,"turn":"right","to":29},"width":1},{"course":{"from":22,"turn":"left","to":29},"width":3},{"course":{"from":22,"turn":"right","to":30},"width":2},{"course":{"from":23,"turn":"right","to":31},"width":2},{"course":{"from":24,"turn":"left","to":31},"width":2},{"course":{"from":24,"turn":"down","to":39},"width":1},{"course":{"from":24,"turn":"right","to":32},"width":1},{"course":{"from":25,"turn":"left","to":32},"width":3},{"course":{"from":26,"turn":"left","to":33},"width":1},{"course":{"from":26,"turn":"down","to":41},"width":3},{"course":{"from":26,"turn":"right","to":34},"width":2},{"course":{"from":27,"turn":"left","to":34},"width":3},{"course":{"from":27,"turn":"down","to":42},"width":1},{"course":{"from":27,"turn":"right","to":35},"width":2},{"course":{"from":28,"turn":"left","to":35},"width":1},{"course":{"from":28,"turn":"right","to":36},"width":1},{"course":{"from":29,"turn":"down","to":44},"width":1},{"course":{"from":30,"turn":"left","to":37},"width":2},{"course":{"from":30,"turn":"right","to":38},"width":2},{"course":{"from":31,"turn":"down","to":46},"width":2},{"course":{"from":31,"turn":"right","to":39},"width":3},{"course":{"from":32,"turn":"left","to":39},"width":3},{"course":{"from":32,"turn":"right","to":40},"width":3},{"course":{"from":33,"turn":"right","to":41},"width":1},{"course":{"from":34,"turn":"left","to":41},"width":2},{"course":{"from":35,"turn":"left","to":42},"width":2},{"course":{"from":36,"turn":"left","to":43},"width":3},{"course":{"from":36,"turn":"down","to":51},"width":2},{"course":{"from":36,"turn":"right","to":44},"width":1},{"course":{"from":37,"turn":"left","to":44},"width":1},{"course":{"from":37,"turn":"right","to":45},"width":1},{"course":{"from":38,"turn":"left","to":45},"width":1},{"course":{"from":38,"turn":"right","to":46},"width":1},{"course":{"from":39,"turn":"left","to":46},"width":3},{"course":{"from":39,"turn":"right","to":47},"width":1},{"course":{"from":40,"turn":"left","to":47},"width":2},{"course":{"from":41,"turn":"left","to":48},"width":3},{"course":{"from":41,"turn":"right","to":49},"width":1},{"course":{"from":42,"turn":"right","to":50},"width":2},{"course":{"from":43,"turn":"left","to":50},"width":2},{"course":{"from":43,"turn":"right","to":51},"width":3},{"course":{"from":44,"turn":"left","to":51},"width":3},{"course":{"from":44,"turn":"right","to":52},"width":3},{"course":{"from":45,"turn":"left","to":52},"width":3},{"course":{"from":45,"turn":"right","to":53},"width":2},{"course":{"from":46,"turn":"right","to":54},"width":2},{"course":{"from":47,"turn":"left","to":54},"width":1},{"course":{"from":47,"turn":"right","to":55},"width":3},{"course":{"from":48,"turn":"down","to":63},"width":3},{"course":{"from":48,"turn":"right","to":56},"width":2},{"course":{"from":49,"turn":"left","to":56},"width":2},{"course":{"from":49,"turn":"right","to":57},"width":2},{"course":{"from":50,"turn":"left","to":57},"width":2},{"course":{"from":50,"turn":"right","to":58},"width":1},{"course":{"from":51,"turn":"left","to":58},"width":2},{"course":{"from":51,"turn":"right","to":59},"width":2},{"course":{"from":52,"turn":"left","to":59},"width":3},{"course":{"from":52,"turn":"right","to":60},"width":1},{"course":{"from":53,"turn":"left","to":60},"width":1},{"course":{"from":53,"turn":"right","to":61},"width":3},{"course":{"from":54,"turn":"right","to":62},"width":2},{"course":{"from":55,"turn":"left","to":62},"width":2},{"course":{"from":56,"turn":"left","to":63},"width":2},{"course":{"from":56,"turn":"right","to":64},"width":1},{"course":{"from":57,"turn":"left","to":64},"width":1},{"course":{"from":58,"turn":"right","to":65},"width":3},{"course":{"from":59,"turn":"left","to":65},"width":3},{"course":{"from":59,"turn":"down","to":70},"width":2},{"course":{"from":59,"turn":"right","to":66},"width":1},{"course":{"from":60,"turn":"left","to":66},"width":2},{"course":{"from":61,"turn":"right","to":67},"width":1},{"course":{"from":62,"turn":"left","to":67},"width":2},{"course":{"from":62,"turn":"right","to":68},"width":2},{"course":{"from":63,"turn":"right","to":69},"width":2},{"course":{"from":64,"turn":"left","to":69},"width":2},{"course":{"from":65,"turn":"right","to":70},"width":3},{"course":{"from":66,"turn":"left","to":70},"width":1},{"course":{"from":67,"turn":"right","to":71},"width":2},{"course":{"from":68,"turn":"left","to":71},"width":3}]},"currents":[16,3,16,3,9,10,2,8,8,6,6,6,13,2,14,2,2,8,4,6,6,15,2,2,2,3,6,3,11,3,3,7,3,5,5,7,15,6,2,1,0,3,7,7,3,2,4,4,10,9,22,3,1,1,0,1,10,5,7,1,1,5,9,15,4,4,12,13,1,1,1,12,10,4,3,1,2,2,2,2,11,4,1,21,3,11,0,3,7,11,4,0,26,1,4,15,6,2,0,5,6,7,7,15,0,0,0,27,4,7,1,6,14,13,8,0,0,0,12,19,22,8,27,1,12,19],"drops":[{"goal":"middle","acid":6,"junction":22,"crack":20,"progress":31},{"goal":"west","acid":3,"junction":5,"crack":0,"progress":652},{"goal":"east","acid":2,"junction":15,"crack":7,"progress":520}],"finishers":[],"beat":0}}