{"lessons":{"copy":{"name":"Copy","setup":{"plan":{"herd":{"groups":[{"cows":22,"bulls":22},{"cows":18,"bulls":18},{"cows":16,"bulls":16},{"cows":15,"bulls":14},{"cows":14,"bulls":13},{"cows":13,"bulls":11},{"cows":12,"bulls":10},{"cows":11,"bulls":9},{"cows":10,"bulls":8},{"cows":9,"bulls":7},{"cows":8,"bulls":6},{"cows":8,"bulls":6},{"cows":5,"bulls":3},{"cows":4,"bulls":2},{"cows":3,"bulls":1},{"cows":2,"bulls":1}]},"rates":{"survival":[{"cows":80,"bulls":80,"harsh_toll":80},{"cows":92,"bulls":90,"harsh_toll":25},{"cows":92,"bulls":89,"harsh_toll":5},{"cows":70,"bulls":60,"harsh_toll":30}],"adult_births":51,"elder_births":20,"births_lost_when_harsh":80,"calf_limit":44}},"winters":{"harsh":[1]}},"stops":[{"year":1,"age":0,"caption":"The winter."},{"year":4,"age":0,"caption":"Its echo."},{"year":10,"age":9,"caption":"The notch climbs."}]}}}
