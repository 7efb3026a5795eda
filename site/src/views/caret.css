.ruler { position: absolute; width: 0; overflow: hidden; visibility: hidden; white-space: pre; }
