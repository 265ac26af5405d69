small { display: block }
.total { font-weight: 700 }
