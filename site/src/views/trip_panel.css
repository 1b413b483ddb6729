.hint { margin: -0.6rem 0 0; font-size: 0.8rem; text-align: center }
