.list { max-height: 26rem; overflow: hidden auto; }
.alert { margin: 0; }
