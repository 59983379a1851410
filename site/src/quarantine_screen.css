.release { margin-top: 0.4rem }
