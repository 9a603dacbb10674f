.hearth, canvas { position: relative }

.glow {
  position: absolute;
  inset: 12%;
  border-radius: 50%;
  background: #ff7a1a;
  box-shadow: 0 0 70px 50px #ff7a1a;
}
