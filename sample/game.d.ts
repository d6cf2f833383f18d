declare class Node {
  name: string;
  readonly id: number;
  addChild(child: Node): void;
  update(seconds: number): void;
}

declare class Sprite extends Node {
  constructor(path: string);
  visible: boolean;
  moveTo(x: number, y: number, seconds?: number): void;
  play(clip?: string, loop?: boolean): void;
  setParam(key: string, value: number): void;
  static load(path: string): Sprite;
}

declare function follow(target: Sprite): void;
declare function log(message: string): void;
