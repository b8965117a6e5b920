{"id":"00000000-0000-4000-8000-000000000000","place":"/orders/R-1/redyed#redyed ENTERED_TIME","path":"/orders/R-1/redyed","key":"3,R-1,ENTERED_MS000[]","presets":[],"changes":[[["[\"./site/src/redyed_screen.Entry\",\"A\"]","shade"],"{\"kind\":\"text\",\"isOptional\":false,\"names\":[],\"parts\":[],\"rowKey\":null,\"hasPassword\":false}",[0,"","",null,false,[]],[0,"+1","+1",null,false,[]],[1,[0,3],353507904]],[["[\"./site/src/redyed_screen.Entry\",\"A\"]","meters"],"{\"kind\":\"text\",\"isOptional\":false,\"names\":[],\"parts\":[],\"rowKey\":null,\"hasPassword\":false}",[0,"","",null,false,[]],[0,"39","39",null,false,[]],[1,[0,3],353507904]],[["[\"./site/src/redyed_screen.Entry\",\"A\"]","times_measured"],"{\"kind\":\"number\",\"isOptional\":true,\"names\":[],\"parts\":[],\"rowKey\":null,\"hasPassword\":false}",[5,"","",null,false,[]],[1,"2","2",null,false,[]],[1,[0,3],353507904]],[["[\"./site/src/redyed_screen.Entry\",\"A\"]","last_typed"],"{\"kind\":\"record\",\"isOptional\":true,\"names\":[\"length\",\"times_measured\"],\"parts\":[{\"kind\":\"text\",\"isOptional\":false,\"names\":[],\"parts\":[],\"rowKey\":null,\"hasPassword\":false},{\"kind\":\"number\",\"isOptional\":false,\"names\":[],\"parts\":[],\"rowKey\":null,\"hasPassword\":false}],\"rowKey\":null,\"hasPassword\":false}",[5,"","",null,false,[[0,"","",null,false,[]],[0,"","",null,false,[]]],[[0,"","",null,false,[]],[0,"","",null,false,[]]]],[1,"","",null,false,[[0,"39","39",null,false,[]],[0,"2","2",null,false,[]]]],[1,[0,3],353507904]],[["[\"./site/src/redyed_screen.Entry\",\"B\"]","shade"],"{\"kind\":\"text\",\"isOptional\":false,\"names\":[],\"parts\":[],\"rowKey\":null,\"hasPassword\":false}",[0,"","",null,false,[]],[0,"+2","+2",null,false,[]],[1,[0,2,3],-1739559485]],[["[\"./site/src/redyed_screen.Entry\",\"B\"]","times_measured"],"{\"kind\":\"number\",\"isOptional\":true,\"names\":[],\"parts\":[],\"rowKey\":null,\"hasPassword\":false}",[5,"","",null,false,[]],[1,"2","2",null,false,[]],[1,[0,2,3],-1739559485]],[["[\"./site/src/redyed_screen.Entry\",\"B\"]","last_typed"],"{\"kind\":\"record\",\"isOptional\":true,\"names\":[\"length\",\"times_measured\"],\"parts\":[{\"kind\":\"text\",\"isOptional\":false,\"names\":[],\"parts\":[],\"rowKey\":null,\"hasPassword\":false},{\"kind\":\"number\",\"isOptional\":false,\"names\":[],\"parts\":[],\"rowKey\":null,\"hasPassword\":false}],\"rowKey\":null,\"hasPassword\":false}",[5,"","",null,false,[[0,"","",null,false,[]],[0,"","",null,false,[]]],[[0,"","",null,false,[]],[0,"","",null,false,[]]]],[1,"","",null,false,[[0,"42.5","42.5",null,false,[]],[0,"2","2",null,false,[]]]],[1,[0,2,3],-1739559485]],[["[\"./site/src/redyed_screen.Entry\",\"C\"]","is_length_erased"],"{\"kind\":\"flag\",\"isOptional\":false,\"names\":[],\"parts\":[],\"rowKey\":null,\"hasPassword\":false}",[0,"false","false",null,false,[]],[0,"true","true",null,false,[]],[1,[0,1,2],1281895287]],[["[\"./site/src/redyed_screen.Entry\",\"C\"]","times_measured"],"{\"kind\":\"number\",\"isOptional\":true,\"names\":[],\"parts\":[],\"rowKey\":null,\"hasPassword\":false}",[5,"","",null,false,[]],[1,"2","2",null,false,[]],[1,[0,1,2],1281895287]],[["[\"./site/src/redyed_screen.Entry\",\"C\"]","last_typed"],"{\"kind\":\"record\",\"isOptional\":true,\"names\":[\"length\",\"times_measured\"],\"parts\":[{\"kind\":\"text\",\"isOptional\":false,\"names\":[],\"parts\":[],\"rowKey\":null,\"hasPassword\":false},{\"kind\":\"number\",\"isOptional\":false,\"names\":[],\"parts\":[],\"rowKey\":null,\"hasPassword\":false}],\"rowKey\":null,\"hasPassword\":false}",[5,"","",null,false,[[0,"","",null,false,[]],[0,"","",null,false,[]]],[[0,"","",null,false,[]],[0,"","",null,false,[]]]],[1,"","",null,false,[[0,"","",null,false,[]],[0,"2","2",null,false,[]]]],[1,[0,1,2],1281895287]]],"fields":{"0.shade":[{"label":"Shade of A","text":"+1"}],"0.meters":[{"label":"Length of A","text":"39"}],"1.shade":[{"label":"Shade of B","text":"+2"}],"1.meters":[],"2.shade":[],"2.meters":[],"3.shade":[],"3.meters":[]},"changedAt":1803891600781}
