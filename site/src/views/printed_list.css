small { display: block; margin-top: 0.75rem; }
