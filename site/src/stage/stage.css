.stage { grid-area: stage; position: relative; container-type: inline-size; user-select: none }
.stage > svg { display: block; width: 100%; border-radius: 14px }
