.plans { display: grid; grid-template-columns: repeat(3, minmax(0, 1fr)); gap: 1rem; margin: 0; padding: 0; outline: none }
.switcher { display: none }

.narrow .switcher { --miniature-height: 3.75rem; display: block; margin-bottom: 0.5rem }
.narrow .plans { grid-template-columns: minmax(0, 1fr) }
