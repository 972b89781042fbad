.coach {
  margin: 0;
  padding: 0.6rem 1.1rem;
  border: 1px solid #ffffff26;
  border-radius: 1.4rem;
  background: #12172be6;
  font-size: 1rem;
  text-align: center;
  text-wrap: balance;
}

.problem { border-color: var(--rock-alarm); color: #ffd3d7; }
