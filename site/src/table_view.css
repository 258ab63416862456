section { --code-max-height: 24rem }
.pages { margin-top: 0.6rem }
