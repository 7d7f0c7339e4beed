<svg xmlns="http://www.w3.org/2000/svg" viewBox="0 0 480 480">
  <path stroke="#8fd0ff" stroke-width="1.6" stroke-linecap="round" d="M14 60v34M52 290v26M88 170v38M121 410v30M160 20v24M197 240v36M236 120v28M270 370v38M311 200v24M347 50v36M382 310v30M421 140v34M458 430v26"/>
</svg>
