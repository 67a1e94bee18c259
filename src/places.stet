// A place is a range of frames in one of the saved shots.
import json { Json }
import sql { Row }
import ./core/frames { Frame, Span }

pub data Place is Row { shot_id: Int, first_frame: Frame, last_frame: Frame }

pub fn Place.new(shot_id: Int, span: Span) -> Place {
  Place { shot_id, first_frame: span.first, last_frame: span.last }
}

pub fn Place.span(self) -> Span { Span { first: @first_frame, last: @last_frame } }

pub data PlaceView is Json { shot_id: Int, frames: Span }

pub fn Place.view(self) -> PlaceView { PlaceView { shot_id: @shot_id, frames: @span() } }
