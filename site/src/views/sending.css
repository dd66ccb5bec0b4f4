li small { white-space: normal; }
.marking { align-items: end; }
