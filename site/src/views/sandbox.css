.closer-look { --picture-height: min(20rem, 40dvh); width: 42rem; max-width: calc(100vw - 1.5rem) }
