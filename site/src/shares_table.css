a { font-weight: 600 }
small { display: block }
.fraction { font-size: 1.25rem }
