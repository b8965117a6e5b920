{"id":"00000000-0000-4000-8000-000000000000","place":"/orders/N-1/measure#measurements ENTERED_TIME","path":"/orders/N-1/measure","key":"3,N-1,ENTERED_MS000[]","presets":[],"changes":[[["[\"./site/src/measure_screen.Entry\",\"A\"]","typed"],"{\"kind\":\"text\",\"isOptional\":false,\"names\":[],\"parts\":[],\"rowKey\":null,\"hasPassword\":false}",[0,"","",null,false,[]],[0,"+1","+1",null,false,[]],[1,[0],85116917]],[["[\"./site/src/measure_screen.Entry\",\"A\"]","times_measured"],"{\"kind\":\"number\",\"isOptional\":false,\"names\":[],\"parts\":[],\"rowKey\":null,\"hasPassword\":false}",[0,"0","0",null,false,[]],[0,"1","1",null,false,[]],[1,[0],85116917]],[["[\"./site/src/measure_screen.Entry\",\"B\"]","typed"],"{\"kind\":\"text\",\"isOptional\":false,\"names\":[],\"parts\":[],\"rowKey\":null,\"hasPassword\":false}",[0,"","",null,false,[]],[0,"+2","+2",null,false,[]],[1,[0,2],1612164686]]],"fields":{"0.typed":[{"label":"Shade of A","text":"+1"}],"1.typed":[{"label":"Shade of B","text":"+2"}],"2.typed":[],"3.typed":[],"4.typed":[],"5.typed":[]},"changedAt":1803891605851}
