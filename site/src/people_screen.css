.person { display: grid; overflow-wrap: anywhere }
.person small { font-weight: 400 }
