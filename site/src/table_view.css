section { --code-max-height: 24rem }
.pages { margin-top: 0.6rem }
.downloads { display: flex; flex-wrap: wrap; gap: 0.5rem }
