.subject { max-width: min(30rem, 75vw) }
