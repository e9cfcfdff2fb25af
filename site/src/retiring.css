.alert > div { min-width: 0; overflow-wrap: anywhere }
.alert > button { align-self: center }
