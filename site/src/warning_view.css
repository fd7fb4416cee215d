.alert { margin: 0; padding: 4px 12px; line-height: 20px }
.gone { visibility: hidden }
