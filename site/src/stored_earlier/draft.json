{"id":"016b75ff-3088-4453-81ea-4e99bde0e74d","place":"/#herd","path":"/","key":"herd[]","presets":[],"changes":[[["groups"],"{\"kind\":\"list\",\"isOptional\":false,\"names\":[],\"parts\":[{\"kind\":\"record\",\"isOptional\":false,\"names\":[\"cows\",\"bulls\"],\"parts\":[{\"kind\":\"number\",\"isOptional\":false,\"names\":[],\"parts\":[],\"rowKey\":null,\"hasPassword\":false},{\"kind\":\"number\",\"isOptional\":false,\"names\":[],\"parts\":[],\"rowKey\":null,\"hasPassword\":false}],\"rowKey\":null,\"hasPassword\":false}],\"rowKey\":null,\"hasPassword\":false}",[0,"","",null,false,[[0,"","",null,false,[[0,"3","3",null,false,[]],[0,"3","3",null,false,[]]]],[0,"","",null,false,[[0,"5","5",null,false,[]],[0,"3","3",null,false,[]]]],[0,"","",null,false,[[0,"6","6",null,false,[]],[0,"2","2",null,false,[]]]],[0,"","",null,false,[[0,"5","5",null,false,[]],[0,"2","2",null,false,[]]]],[0,"","",null,false,[[0,"4","4",null,false,[]],[0,"1","1",null,false,[]]]],[0,"","",null,false,[[0,"3","3",null,false,[]],[0,"1","1",null,false,[]]]],[0,"","",null,false,[[0,"0","0",null,false,[]],[0,"0","0",null,false,[]]]],[0,"","",null,false,[[0,"0","0",null,false,[]],[0,"0","0",null,false,[]]]],[0,"","",null,false,[[0,"0","0",null,false,[]],[0,"0","0",null,false,[]]]],[0,"","",null,false,[[0,"0","0",null,false,[]],[0,"0","0",null,false,[]]]],[0,"","",null,false,[[0,"0","0",null,false,[]],[0,"0","0",null,false,[]]]],[0,"","",null,false,[[0,"0","0",null,false,[]],[0,"0","0",null,false,[]]]],[0,"","",null,false,[[0,"0","0",null,false,[]],[0,"0","0",null,false,[]]]],[0,"","",null,false,[[0,"0","0",null,false,[]],[0,"0","0",null,false,[]]]],[0,"","",null,false,[[0,"0","0",null,false,[]],[0,"0","0",null,false,[]]]],[0,"","",null,false,[[0,"0","0",null,false,[]],[0,"0","0",null,false,[]]]]]],[0,"","",null,false,[[0,"","",null,false,[[0,"1","1",null,false,[]],[0,"3","3",null,false,[]]]],[0,"","",null,false,[[0,"5","5",null,false,[]],[0,"3","3",null,false,[]]]],[0,"","",null,false,[[0,"6","6",null,false,[]],[0,"2","2",null,false,[]]]],[0,"","",null,false,[[0,"5","5",null,false,[]],[0,"2","2",null,false,[]]]],[0,"","",null,false,[[0,"4","4",null,false,[]],[0,"1","1",null,false,[]]]],[0,"","",null,false,[[0,"3","3",null,false,[]],[0,"1","1",null,false,[]]]],[0,"","",null,false,[[0,"0","0",null,false,[]],[0,"0","0",null,false,[]]]],[0,"","",null,false,[[0,"0","0",null,false,[]],[0,"0","0",null,false,[]]]],[0,"","",null,false,[[0,"0","0",null,false,[]],[0,"0","0",null,false,[]]]],[0,"","",null,false,[[0,"0","0",null,false,[]],[0,"0","0",null,false,[]]]],[0,"","",null,false,[[0,"0","0",null,false,[]],[0,"0","0",null,false,[]]]],[0,"","",null,false,[[0,"0","0",null,false,[]],[0,"0","0",null,false,[]]]],[0,"","",null,false,[[0,"0","0",null,false,[]],[0,"0","0",null,false,[]]]],[0,"","",null,false,[[0,"0","0",null,false,[]],[0,"0","0",null,false,[]]]],[0,"","",null,false,[[0,"0","0",null,false,[]],[0,"0","0",null,false,[]]]],[0,"","",null,false,[[0,"0","0",null,false,[]],[0,"0","0",null,false,[]]]]]]]],"fields":{"groups.15.cows":[{"label":"Females aged 15","text":"0"}],"groups.15.bulls":[{"label":"Males aged 15","text":"0"}],"groups.14.cows":[{"label":"Females aged 14","text":"0"}],"groups.14.bulls":[{"label":"Males aged 14","text":"0"}],"groups.13.cows":[{"label":"Females aged 13","text":"0"}],"groups.13.bulls":[{"label":"Males aged 13","text":"0"}],"groups.12.cows":[{"label":"Females aged 12","text":"0"}],"groups.12.bulls":[{"label":"Males aged 12","text":"0"}],"groups.11.cows":[{"label":"Females aged 11","text":"0"}],"groups.11.bulls":[{"label":"Males aged 11","text":"0"}],"groups.10.cows":[{"label":"Females aged 10","text":"0"}],"groups.10.bulls":[{"label":"Males aged 10","text":"0"}],"groups.9.cows":[{"label":"Females aged 9","text":"0"}],"groups.9.bulls":[{"label":"Males aged 9","text":"0"}],"groups.8.cows":[{"label":"Females aged 8","text":"0"}],"groups.8.bulls":[{"label":"Males aged 8","text":"0"}],"groups.7.cows":[{"label":"Females aged 7","text":"0"}],"groups.7.bulls":[{"label":"Males aged 7","text":"0"}],"groups.6.cows":[{"label":"Females aged 6","text":"0"}],"groups.6.bulls":[{"label":"Males aged 6","text":"0"}],"groups.5.cows":[{"label":"Females aged 5","text":"3"}],"groups.5.bulls":[{"label":"Males aged 5","text":"1"}],"groups.4.cows":[{"label":"Females aged 4","text":"4"}],"groups.4.bulls":[{"label":"Males aged 4","text":"1"}],"groups.3.cows":[{"label":"Females aged 3","text":"5"}],"groups.3.bulls":[{"label":"Males aged 3","text":"2"}],"groups.2.cows":[{"label":"Females aged 2","text":"6"}],"groups.2.bulls":[{"label":"Males aged 2","text":"2"}],"groups.1.cows":[{"label":"Females aged 1","text":"5"}],"groups.1.bulls":[{"label":"Males aged 1","text":"3"}],"groups.0.cows":[{"label":"Females aged 0","text":"1"}],"groups.0.bulls":[{"label":"Males aged 0","text":"3"}]},"changedAt":1803891600000}
