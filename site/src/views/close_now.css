.closings:empty { display: none }
button { max-width: 100%; height: auto; white-space: normal; overflow-wrap: anywhere }
