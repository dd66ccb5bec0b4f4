li small { white-space: normal; }
.day { max-width: 12rem; }
