.preview { width: 34rem }
.preview h2:focus { outline: none }
.preview dd { text-align: end }
.preview footer { justify-content: end }
.school { min-width: 0; white-space: normal; overflow-wrap: anywhere }
.school > small { display: block; font-weight: normal }
