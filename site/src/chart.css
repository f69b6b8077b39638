canvas { display: block; width: 100%; height: clamp(6rem, 15vh, 11rem); margin-top: 0.35rem; cursor: pointer }
