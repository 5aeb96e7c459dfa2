.recorded { display: block; white-space: normal }
