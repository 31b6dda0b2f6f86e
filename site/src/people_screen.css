.person { display: grid }
.person small { font-weight: 400 }
