{"smoothing":{"steadiness":50,"cues":"pauses_and_turns"},"marks":[{"stroke":{"samples":[{"x":100.0,"y":100.0,"ms":0},{"x":108.62,"y":96.53,"ms":16},{"x":116.11,"y":93.92,"ms":32},{"x":121.58,"y":92.81,"ms":48},{"x":124.69,"y":93.49,"ms":64},{"x":125.64,"y":95.77,"ms":80},{"x":125.2,"y":99.1,"ms":96},{"x":124.47,"y":102.65,"ms":112},{"x":124.6,"y":105.55,"ms":128},{"x":126.57,"y":107.07,"ms":144},{"x":130.87,"y":106.85,"ms":160},{"x":137.43,"y":104.93,"ms":176},{"x":145.61,"y":101.79,"ms":192},{"x":154.39,"y":98.21,"ms":208},{"x":162.57,"y":95.07,"ms":224},{"x":169.13,"y":93.15,"ms":240},{"x":173.43,"y":92.93,"ms":256},{"x":175.4,"y":94.45,"ms":272},{"x":175.53,"y":97.35,"ms":288},{"x":174.8,"y":100.9,"ms":304},{"x":174.36,"y":104.23,"ms":320},{"x":175.31,"y":106.51,"ms":336},{"x":178.42,"y":107.19,"ms":352},{"x":183.89,"y":106.08,"ms":368},{"x":191.38,"y":103.47,"ms":384},{"x":200.0,"y":100.0,"ms":400},{"x":208.62,"y":96.53,"ms":416},{"x":216.11,"y":93.92,"ms":432},{"x":221.58,"y":92.81,"ms":448},{"x":224.69,"y":93.49,"ms":464},{"x":225.64,"y":95.77,"ms":480},{"x":221.2,"y":99.1,"ms":496},{"x":216.47,"y":102.65,"ms":512},{"x":212.6,"y":105.55,"ms":528},{"x":210.57,"y":107.07,"ms":544},{"x":210.87,"y":106.85,"ms":560},{"x":213.43,"y":104.93,"ms":576},{"x":217.61,"y":101.79,"ms":592},{"x":222.39,"y":98.21,"ms":608},{"x":226.57,"y":95.07,"ms":624},{"x":229.13,"y":93.15,"ms":640},{"x":229.43,"y":92.93,"ms":656},{"x":227.4,"y":94.45,"ms":672},{"x":223.53,"y":97.35,"ms":688},{"x":218.8,"y":100.9,"ms":704},{"x":214.36,"y":104.23,"ms":720},{"x":211.31,"y":106.51,"ms":736},{"x":210.42,"y":107.19,"ms":752},{"x":211.89,"y":106.08,"ms":768},{"x":215.38,"y":103.47,"ms":784},{"x":220.0,"y":100.0,"ms":800},{"x":224.62,"y":96.53,"ms":816},{"x":228.11,"y":93.92,"ms":832},{"x":229.58,"y":92.81,"ms":848},{"x":228.69,"y":93.49,"ms":864},{"x":225.64,"y":95.77,"ms":880},{"x":221.3,"y":103.1,"ms":896},{"x":216.87,"y":110.65,"ms":912},{"x":213.5,"y":117.55,"ms":928},{"x":212.17,"y":123.07,"ms":944},{"x":213.37,"y":126.85,"ms":960},{"x":217.03,"y":128.93,"ms":976},{"x":222.51,"y":129.79,"ms":992},{"x":228.79,"y":130.21,"ms":1008},{"x":234.67,"y":131.07,"ms":1024},{"x":239.13,"y":133.15,"ms":1040},{"x":241.53,"y":136.93,"ms":1056},{"x":241.8,"y":142.45,"ms":1072},{"x":240.43,"y":149.35,"ms":1088},{"x":238.4,"y":156.9,"ms":1104},{"x":236.86,"y":164.23,"ms":1120},{"x":236.91,"y":170.51,"ms":1136},{"x":239.32,"y":175.19,"ms":1152},{"x":244.29,"y":178.08,"ms":1168},{"x":251.48,"y":179.47,"ms":1184},{"x":260.0,"y":180.0,"ms":1200},{"x":268.72,"y":180.53,"ms":1216},{"x":276.51,"y":181.92,"ms":1232},{"x":282.48,"y":184.81,"ms":1248},{"x":286.29,"y":189.49,"ms":1264},{"x":288.14,"y":195.77,"ms":1280},{"x":288.8,"y":203.1,"ms":1296},{"x":289.37,"y":210.65,"ms":1312},{"x":291.0,"y":217.55,"ms":1328},{"x":294.67,"y":223.07,"ms":1344}],"wobble":{"size":2,"degrees":0}},"pen":{"ink":"slate","nib":"medium"}}]}
