{"seed":7,"day":2,"purse":81,"fleas":[{"id":0,"genome":{"counts":[1,1,0,0,1,1,1,0,0,0,0,0]},"origin":"founder","generation":1,"joined_on":1,"practice":4,"energy":5,"records":[{"energy":5,"height":119,"distance":232,"degrees":380,"poise":73},{"energy":4,"height":112,"distance":219,"degrees":358,"poise":73},{"energy":3,"height":105,"distance":205,"degrees":335,"poise":75}],"is_kept":false,"is_retired":false},{"id":1,"genome":{"counts":[2,0,1,1,2,1,1,2,0,0,0,0]},"origin":"founder","generation":1,"joined_on":1,"practice":0,"energy":5,"records":[],"is_kept":false,"is_retired":false},{"id":2,"genome":{"counts":[1,1,1,0,1,1,1,1,0,0,0,0]},"origin":"founder","generation":1,"joined_on":1,"practice":0,"energy":5,"records":[],"is_kept":false,"is_retired":false},{"id":3,"genome":{"counts":[1,0,0,2,0,1,1,2,0,0,0,0]},"origin":"founder","generation":1,"joined_on":1,"practice":2,"energy":5,"records":[{"energy":5,"height":111,"distance":190,"degrees":451,"poise":73},{"energy":4,"height":104,"distance":178,"degrees":424,"poise":77}],"is_kept":true,"is_retired":false},{"id":4,"genome":{"counts":[2,0,1,0,0,1,2,0,0,0,0,0]},"origin":"founder","generation":1,"joined_on":1,"practice":0,"energy":5,"records":[],"is_kept":false,"is_retired":false},{"id":5,"genome":{"counts":[0,0,2,1,1,1,0,2,0,0,0,0]},"origin":"founder","generation":1,"joined_on":1,"practice":1,"energy":5,"records":[{"energy":5,"height":117,"distance":253,"degrees":349,"poise":69}],"is_kept":false,"is_retired":false},{"id":6,"genome":{"counts":[1,0,0,0,0,2,0,1,0,0,0,0]},"origin":"founder","generation":1,"joined_on":1,"practice":0,"energy":5,"records":[],"is_kept":false,"is_retired":false},{"id":7,"genome":{"counts":[0,2,1,0,1,0,1,0,0,0,0,0]},"origin":"founder","generation":1,"joined_on":1,"practice":0,"energy":5,"records":[],"is_kept":false,"is_retired":false},{"id":8,"genome":{"counts":[1,0,2,1,0,2,0,0,0,0,0,0]},"origin":"founder","generation":1,"joined_on":1,"practice":0,"energy":5,"records":[],"is_kept":false,"is_retired":false},{"id":9,"genome":{"counts":[0,0,0,2,1,2,1,1,0,0,0,0]},"origin":"founder","generation":1,"joined_on":1,"practice":0,"energy":5,"records":[],"is_kept":false,"is_retired":false},{"id":10,"genome":{"counts":[0,1,0,0,1,2,0,1,0,0,0,0]},"origin":"founder","generation":1,"joined_on":1,"practice":0,"energy":5,"records":[],"is_kept":false,"is_retired":false},{"id":11,"genome":{"counts":[0,0,0,1,1,1,2,0,0,0,0,0]},"origin":"founder","generation":1,"joined_on":1,"practice":0,"energy":5,"records":[],"is_kept":false,"is_retired":false},{"id":12,"genome":{"counts":[2,0,1,1,1,2,1,1,0,0,0,0]},"origin":{"child":[0,1]},"generation":2,"joined_on":1,"practice":1,"energy":5,"records":[{"energy":5,"height":143,"distance":275,"degrees":504,"poise":45}],"is_kept":false,"is_retired":false},{"id":13,"genome":{"counts":[2,1,0,1,1,1,0,1,0,0,0,0]},"origin":{"child":[0,1]},"generation":2,"joined_on":1,"practice":0,"energy":5,"records":[],"is_kept":false,"is_retired":false},{"id":14,"genome":{"counts":[2,0,0,1,1,2,1,1,0,0,0,0]},"origin":{"child":[0,1]},"generation":2,"joined_on":1,"practice":0,"energy":5,"records":[],"is_kept":false,"is_retired":false},{"id":15,"genome":{"counts":[1,1,1,1,2,1,1,1,0,0,0,0]},"origin":{"child":[0,1]},"generation":2,"joined_on":1,"practice":0,"energy":5,"records":[],"is_kept":false,"is_retired":false}],"clutches_today":0,"premieres":[{"act":"pratfall","day":1,"fleas":[12]},{"act":"twins","day":1,"fleas":[3,0]}]}
