section { --code-max-height: 24rem }
