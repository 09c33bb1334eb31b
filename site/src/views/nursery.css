.cards { display: grid; grid-template-columns: repeat(auto-fit, minmax(240px, 1fr)); gap: 10px; margin-top: 8px }
.choice { display: grid; gap: 8px; padding: 10px; border: 1px solid var(--rule); border-radius: 10px; background: #fff }
.choice header { display: flex; align-items: center; justify-content: space-between }
.laying { display: grid; gap: 8px; align-content: center; text-align: center }

.egg {
  width: 32px;
  height: 44px;
  border-radius: 50% / 60% 60% 40% 40%;
  box-shadow: inset -4px -5px 7px rgb(0 0 0 / 0.2), inset 3px 4px 6px rgb(255 255 255 / 0.6);
  background-image: radial-gradient(#4a382666 1px, transparent 1.6px), radial-gradient(#4a382644 1.5px, transparent 2.2px);
  background-size: 9px 13px, 17px 11px;
}
