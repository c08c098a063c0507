{"trace":"r1","id":"b","parent":"a","service":"auth","name":"check token","start":5,"end":35}
{"trace":"r1","id":"d","parent":"c","service":"db","name":"SELECT item 31","start":40,"end":65}
{"trace":"r1","id":"e","parent":"c","service":"db","name":"SELECT item 38","start":66,"end":90}
{"trace":"r1","id":"f","parent":"c","service":"db","name":"SELECT item 45","start":92,"end":125}
{"trace":"r1","id":"g","parent":"c","service":"db","name":"SELECT item 52","start":126,"end":150}
{"trace":"r1","id":"c","parent":"a","service":"cart","name":"load","start":20,"end":170}
{"trace":"r1","id":"a","service":"web","name":"GET /cart/7","start":0,"end":200}
{"trace":"r2","id":"b","parent":"a","service":"auth","name":"check token","start":504,"end":530}
{"trace":"r2","id":"d","parent":"c","service":"db","name":"SELECT item 12","start":535,"end":560}
{"trace":"r2","id":"c","parent":"a","service":"cart","name":"load","start":515,"end":570}
{"trace":"r2","id":"a","service":"web","name":"GET /cart/9","start":500,"end":590}
{"trace":"r3","id":"c","parent":"x","service":"db","name":"SELECT card 4","start":905,"end":920}
{"trace":"r3","id":"d","parent":"y","service":"db","name":"INSERT receipt","start":960,"end":990}
{"trace":"r3","id":"b","parent":"a","service":"bank","name":"charge","start":930,"end":1000}
{"trace":"r3","id":"a","service":"web","name":"POST /pay","start":900,"end":1020}
