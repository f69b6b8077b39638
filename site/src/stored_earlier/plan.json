{"herd":{"groups":[{"cows":3,"bulls":3},{"cows":5,"bulls":3},{"cows":6,"bulls":2},{"cows":5,"bulls":2},{"cows":4,"bulls":1},{"cows":3,"bulls":1},{"cows":0,"bulls":0},{"cows":0,"bulls":0},{"cows":0,"bulls":0},{"cows":0,"bulls":0},{"cows":0,"bulls":0},{"cows":0,"bulls":0},{"cows":0,"bulls":0},{"cows":0,"bulls":0},{"cows":0,"bulls":0},{"cows":0,"bulls":0}]},"rates":{"survival":[{"cows":80,"bulls":80,"harsh_toll":80},{"cows":92,"bulls":90,"harsh_toll":25},{"cows":92,"bulls":89,"harsh_toll":5},{"cows":70,"bulls":60,"harsh_toll":30}],"adult_births":75,"elder_births":40,"births_lost_when_harsh":80,"calf_limit":44}}
